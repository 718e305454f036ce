#!/bin/sh
# Takes 30,000 ssh hosts through the built program, $PROGRAM. The session removes every third, and
# the user adds a line to every second. Only the removed hosts that gained no line may go.
set -eu

hosts() {
  seq 30000 | awk "$1"' {
    printf "Host h%d\n  HostName h%d.example\n  User ann\n", $1, $1
    if ('"$2"') printf "  Port %d\n", $1
  }'
}

mkdir -p home/.ssh
hosts 1 0 > home/.ssh/config
hosts '$1 % 3' 0 > theirs
"$PROGRAM" run -f home -s .ssh --session s --idle-args '-c :' \
  sh -c 'cp theirs ~/.ssh/config' < /dev/null 2> err
hosts 1 '$1 % 2 == 0' > home/.ssh/config

status=0
timeout 60 "$PROGRAM" merge s --all > out || status=$?
[ $status = 1 ]
[ "$(grep -c 'no single place' out)" = 15000 ]
[ "$(tail -n 1 out)" = 'Merged 15,000 changes.' ]
hosts '$1 % 3 || $1 % 2 == 0' '$1 % 2 == 0' | cmp - home/.ssh/config
