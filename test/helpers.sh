# What the scripts in this folder share.
frames='' worker='' pause=200ms
trap 'kill -KILL $frames $worker 2> /dev/null || true' EXIT

# The names in the files below. The last two are printf formats, which may use the tie's number.
from=a to=b tie_name=T%d owner_name=old

# write_plant COUNT [SPARES]: two frames, with that many ties between them. The spares come first.
write_plant() {
  awk -v count="$1" -v spares="${2:-0}" -v port="$PORT" -v from="$from" -v to="$to" -v tie="$tie_name" 'BEGIN {
    printf "{\"frames\":[{\"name\":\"%s\",\"address\":\"127.0.0.1:%d\"},", from, port + 1
    printf "{\"name\":\"%s\",\"address\":\"127.0.0.1:%d\"}],\"ties\":[", to, port + 2
    for (i = 1; i <= count; i++) {
      printf "%s{\"name\":\"%s\",\"from\":\"%s\",\"output\":%d,", (i > 1 ? "," : ""), sprintf(tie, i), from, i
      printf "\"to\":\"%s\",\"input\":%d%s}", to, i, (i <= spares ? ",\"spare\":true" : "")
    }
    print "]}"
  }' > plant.json
}

# write_holds COUNT: a state file with holds on that many ties. Each ticket is its tie's number.
write_holds() {
  mkdir -p state
  awk -v count="$1" -v tie="$tie_name" -v owner="$owner_name" 'BEGIN {
    printf "{\"next_ticket\":%d,\"holds\":{", count + 1
    for (i = 1; i <= count; i++) {
      printf "%s\"%s\":{\"owner\":\"%s\",\"ticket\":%d}", (i > 1 ? "," : ""), sprintf(tie, i), sprintf(owner, i), i
    }
    print "}}"
  }' > state/holds.json
}

# wait_for COMMAND...: waits up to a minute for the command to succeed.
wait_for() {
  for _ in $(seq 600); do
    if "$@"; then return; fi
    sleep 0.1
  done
  echo "still not true: $*"
  if [ -f log ]; then tail log; fi
  exit 1
}

start_frames() {
  : > frames.out
  "$PROGRAM" plant.json frames > frames.out &
  frames=$!
  wait_for has_lines frames.out listening 2
}

start_worker() {
  : > ready
  : > log
  "$PROGRAM" plant.json run --listen "127.0.0.1:$PORT" --state state --pause $pause "$@" > ready 2> log &
  worker=$!
  wait_for grep -q listening ready
}

stop_worker() { kill -TERM "$worker"; wait "$worker"; worker=''; }
has_lines() { [ "$(grep -c "$2" "$1")" = "$3" ]; }

# talk PORT COUNT: sends standard input to that port, and prints that many lines of the reply.
talk() { bash -c 'exec 3<> "/dev/tcp/127.0.0.1/$0" 4<&0; cat <&4 >&3 & head -n "$1" <&3' "$1" "$2"; }
