#!/bin/sh
# Runs the built program, $PROGRAM, as real frames, panels and a worker. It starts in an empty folder.
set -eu

frames='' worker=''
trap 'kill -KILL $frames $worker 2> /dev/null || true' EXIT

# wait_for COMMAND...: waits up to a minute for the command to succeed.
wait_for() {
  for _ in $(seq 600); do
    if "$@"; then return; fi
    sleep 0.1
  done
  echo "still not true: $*"
  if [ -f log ]; then tail log; fi
  exit 1
}

# write_plant COUNT: two frames, with that many ties from a to b.
write_plant() {
  awk -v count="$1" -v port="$PORT" 'BEGIN {
    printf "{\"frames\":[{\"name\":\"a\",\"address\":\"127.0.0.1:%d\"},", port + 1
    printf "{\"name\":\"b\",\"address\":\"127.0.0.1:%d\"}],\"ties\":[", port + 2
    for (i = 1; i <= count; i++) {
      printf "%s{\"name\":\"T%d\",\"from\":\"a\",\"output\":%d,\"to\":\"b\",\"input\":%d}", (i > 1 ? "," : ""), i, i, i
    }
    print "]}"
  }' > plant.json
}

# write_orphans COUNT: a state file with holds on that many ties.
write_orphans() {
  awk -v count="$1" 'BEGIN {
    printf "{\"next_ticket\":%d,\"holds\":{", count + 1
    for (i = 1; i <= count; i++) printf "%s\"T%d\":{\"owner\":\"old\",\"ticket\":%d}", (i > 1 ? "," : ""), i, i
    print "}}"
  }' > state/holds.json
}

start_worker() {
  : > ready
  : > log
  "$PROGRAM" plant.json run --listen "127.0.0.1:$PORT" --state state --pause 200ms "$@" > ready 2> log &
  worker=$!
  wait_for grep -q listening ready
}

stop_worker() { kill -TERM "$worker"; wait "$worker"; worker=''; }
has_lines() { [ "$(grep -c "$2" "$1")" = "$3" ]; }
fire() { "$PROGRAM" plant.json panels --worker "127.0.0.1:$PORT" --on-air 20ms "$@" > fired; }

write_plant 20
: > frames.out
"$PROGRAM" plant.json frames > frames.out &
frames=$!
wait_for has_lines frames.out listening 2

# Salvos that run at once leave 12 orphans, which a dry run only reports.
start_worker --dry-run
fire --count 4 --salvos 3 --leak 100
wait_for has_lines log 'would reclaim' 12
kill -KILL "$worker"
wait "$worker" || true

# The holds outlast the kill, and stay while the frames hang.
kill -STOP "$frames"
start_worker --timeout 300ms
sleep 2
has_lines log "isn't answering" 2
has_lines log reclaimed 0
kill -CONT "$frames"
wait_for has_lines log 'reclaimed tie="T[0-9]*" owner="panel' 12
wait_for grep -q '"holds":{}' state/holds.json
stop_worker

# The most ties that two frames can have between them, and all of them orphans.
write_plant 65535
write_orphans 65535
start_worker
wait_for has_lines log reclaimed 65535
wait_for grep -q '"holds":{}' state/holds.json
stop_worker

# All but one of that many holds are displaced, and the refusal names each.
write_plant 1
write_orphans 65535
cp state/holds.json before
status=0
"$PROGRAM" plant.json run --listen "127.0.0.1:$PORT" --state state 2> log || status=$?
[ "$status" = 2 ]
has_lines log 'T[0-9]*, held by old' 65534
cmp before state/holds.json

# Polls and salvos go on though nobody reads the log.
write_plant 30000
write_orphans 30000
rm log
mkfifo log
exec 3<> log
start_worker
wait_for grep -q '"holds":{}' state/holds.json
fire --count 2 --salvos 2 --leak 100
has_lines fired behind 4
wait_for grep -q '"holds":{}' state/holds.json
