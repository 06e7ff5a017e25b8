#!/bin/bash
# 300 panels ask at once, on 60,000 holds with the longest names, while news renews its tie.
# There's a rush of each kind of request.
set -eu
. "$(dirname "$0")/helpers.sh"

holds=60000 panels=300 pause=5s

# Every name is a letter and a number, padded to 64 characters.
name() { printf '%s%063d' "$1" "$2"; }
from=$(name F 1) to=$(name F 2) tie_name=T%063d owner_name=O%063d

write_plant 65535
write_holds $holds
start_frames
seq $holds | sed 's/.*/CONNECT & 1/' | talk $((PORT + 1)) $holds > /dev/null
start_worker --stranded-after 2

# ask REQUEST: sends it on a new connection, and prints the last line of the reply.
ask() {
  exec 3<> "/dev/tcp/127.0.0.1/$PORT"
  echo "$1" >&3
  LC_ALL=C grep -m 1 -v '^TIE ' <&3
}

# rush MAKE_REQUEST REPLY: each panel sends what that prints for its number, and has to get a reply
# that matches. Until they all have, each of news's renewals has to get OK within 2 seconds.
rush() {
  read -r _ tie ticket _ < <(ask "TAKE news $from $to")
  : > replies
  for panel in $(seq $panels); do ask "$("$1" "$panel")" >> replies & done
  while :; do
    began=$(date +%s%3N)
    reply=$(ask "RENEW $tie $ticket")
    waited=$(($(date +%s%3N) - began))
    if [ "$reply" != OK ] || [ $waited -gt 2000 ]; then
      echo "in the rush of $1, RENEW got $reply after $waited ms"
      exit 1
    fi
    if [ "$(jobs -pr | wc -l)" -le 2 ]; then break; fi  # Just the frames and the worker are left.
    sleep 0.1
  done
  has_lines replies "$2" $panels || { sort replies | uniq -c | sort -n | tail -n 3; exit 1; }
}

takes() { echo "TAKE $(name P "$1") $from $to"; }
renewals() { echo "RENEW $(name T "$1") $1"; }
releases() { echo "RELEASE $(name T "$1") $1"; }
lists() { echo LIST; }
lists_of_stranded() { echo STRANDED; }

rush takes '^GRANT '
rush renewals '^OK$'
rush releases '^OK$'
rush lists '^END [0-9]* free [0-9]* taken$'
wait_for grep -q stranded log
rush lists_of_stranded '^END [1-9][0-9]* stranded$'

stop_worker
