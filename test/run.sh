#!/bin/sh
# Runs the built program, $PROGRAM, as real frames, panels and a worker. It starts in an empty folder.
set -eu
. "$(dirname "$0")/helpers.sh"

fire() { "$PROGRAM" plant.json panels --worker "127.0.0.1:$PORT" --on-air 20ms "$@" > fired; }
has_no_crosspoints() { echo POLL | talk "$1" 2 | grep -q END; }
has_all_on_offer() { echo LIST | talk "$PORT" "$1" > listed; has_lines listed 'free$' "$1"; }

write_plant 20
start_frames

# Salvos that run at once leave 12 orphans, which a dry run only reports.
start_worker --dry-run
fire --count 4 --salvos 3 --leak 100
wait_for has_lines log 'would reclaim' 12
kill -KILL "$worker"
wait "$worker" || true

# The holds outlast the kill, and stay while the frames hang.
kill -STOP "$frames"
start_worker --timeout 300ms
sleep 2
has_lines log "isn't answering" 2
has_lines log reclaimed 0
kill -CONT "$frames"
wait_for has_lines log 'reclaimed tie="T[0-9]*" owner="panel' 12
wait_for grep -q '"holds":{}' state/holds.json
stop_worker

# Salvos that die after their source crosspoint are swept, and their ties can be taken again.
pause=1s  # So that a slow machine still makes that crosspoint in time.
start_worker --sweep --stranded-after 2
for total in 20 40; do
  fire --count 4 --salvos 5 --strand 100
  wait_for has_lines log 'sweeping tie="T[0-9]*" owner="panel' $total
  wait_for has_all_on_offer 20
done
has_lines log reclaimed 0
stop_worker
pause=200ms

# The most ties that two frames can have between them, and all of them orphans.
write_plant 65535
write_holds 65535
start_worker
wait_for has_lines log reclaimed 65535
wait_for grep -q '"holds":{}' state/holds.json
stop_worker

# All of them are stranded at their source. They're listed, and then swept.
write_holds 65535
seq 65535 | sed 's/.*/CONNECT & 1/' | talk $((PORT + 1)) 65535 > /dev/null
start_worker --stranded-after 2
wait_for has_lines log stranded 65535
echo STRANDED | talk "$PORT" 65536 > listed
has_lines listed 'source a [0-9]* taken old' 65535
stop_worker
start_worker --stranded-after 2 --sweep --timeout 1m
wait_for has_no_crosspoints $((PORT + 1))
grep -q '"holds":{}' state/holds.json
stop_worker

# One tie feeds every output of its destination.
seq 65535 | sed 's/.*/CONNECT & 1/' | talk $((PORT + 2)) 65535 > /dev/null
start_worker --stranded-after 2 --sweep
wait_for has_lines log stranded 1
echo STRANDED | talk "$PORT" 1 > listed
echo "TIE T1 destination b $(seq -s, 65535) free" | cmp - listed
stop_worker
seq 65535 | sed 's/^/CLEAR /' | talk $((PORT + 2)) 65535 > /dev/null

# All but the last of them are spares, and that one is granted first.
write_plant 65535 65534
[ "$("$PROGRAM" plant.json check)" = '2 frames, 65,535 ties, 65,534 spares' ]
write_holds 0
start_worker --dry-run
printf 'TAKE news a b\nTAKE sport a b\n' | talk "$PORT" 2 > granted
printf 'GRANT T65535 1 65535 65535\nGRANT T1 2 1 1\n' | cmp - granted
stop_worker
[ "$(grep spare log)" = 'warn: spare granted tie="T1" owner="sport"' ]

# All but one of that many holds are displaced, and the refusal names each.
write_plant 1
write_holds 65535
cp state/holds.json before
status=0
"$PROGRAM" plant.json run --listen "127.0.0.1:$PORT" --state state 2> log || status=$?
[ "$status" = 2 ]
has_lines log 'T[0-9]*, held by old' 65534
cmp before state/holds.json

# Polls and salvos go on though nobody reads the log.
write_plant 30000
write_holds 30000
rm log
mkfifo log
exec 3<> log
start_worker
wait_for grep -q '"holds":{}' state/holds.json
fire --count 2 --salvos 2 --leak 100
has_lines fired behind 4
wait_for grep -q '"holds":{}' state/holds.json
