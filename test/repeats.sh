#!/bin/sh
# Takes files that repeat one thing many times through the built program, $PROGRAM. Each takes a
# second or so, unless the time grows with the square of its size, and then it takes many minutes.
set -eu

try() {
  mkdir "$1.home" "$1.new"
  cat > "$1.new/$1"
  timeout 60 "$PROGRAM" run -f "$1.home" --session "$1.s" --idle-args '-c :' \
    sh -c "cp $1.new/$1 ~" < /dev/null 2> err || { echo "$1 took too long, or failed"; exit 1; }
  grep -qF "1  $1: " err
}

seq 300000 | sed 's/.*/time=& level=info msg="a line of a log, which looks like a setting"/' | try log.txt
