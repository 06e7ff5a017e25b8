# What the scripts in this folder share.
frames='' worker='' pause=200ms
trap 'kill -KILL $frames $worker 2> /dev/null || true' EXIT

# wait_for COMMAND...: waits up to a minute for the command to succeed.
wait_for() {
  for _ in $(seq 600); do
    if "$@"; then return; fi
    sleep 0.1
  done
  echo "still not true: $*"
  if [ -f log ]; then tail log; fi
  exit 1
}

start_worker() {
  : > ready
  : > log
  "$PROGRAM" plant.json run --listen "127.0.0.1:$PORT" --state state --pause $pause "$@" > ready 2> log &
  worker=$!
  wait_for grep -q listening ready
}

stop_worker() { kill -TERM "$worker"; wait "$worker"; worker=''; }
has_lines() { [ "$(grep -c "$2" "$1")" = "$3" ]; }

# talk PORT COUNT: sends standard input to that port, and prints that many lines of the reply.
talk() { bash -c 'exec 3<> "/dev/tcp/127.0.0.1/$0" 4<&0; cat <&4 >&3 & head -n "$1" <&3' "$1" "$2"; }
