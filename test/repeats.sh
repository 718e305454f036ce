#!/bin/sh
# Takes files that repeat one thing many times through the built program, $PROGRAM. Each takes a
# second or so, unless the time grows with the square of its size, and then it takes many minutes.
set -eu

try() {
  mkdir "$1.home" "$1.new"
  cat > "$1.new/$1"
  timeout 60 "$PROGRAM" run -f "$1.home" --session "$1.s" --idle-args '-c :' \
    sh -c "cp $1.new/$1 ~" < /dev/null 2> err || { echo "$1 took too long, or failed"; exit 1; }
  grep -qF "1  $1: " err
}

seq 300000 | sed 's/.*/time=& level=info msg="a line of a log, which looks like a setting"/' | try log.txt

value='"a value that is long enough for copying all of them again and again to take some time"'
seq 200000 | sed "s/.*/k $value/" | try a.conf
seq 200000 | sed "s/.*/k = $value/" | try a.toml
seq 200000 | sed "s/.*/k: $value/" | try a.yml
{ echo '{'; seq 200000 | sed "s/.*/\"k\": $value,/"; echo '}'; } | try a.json
{ printf 'k = '; seq 300000 | sed 's/.*/\\"&\\",/' | tr -d '\n'; } | try quotes.ini
{ printf 'k: a'; seq 300000 | sed 's/.*/\\"&\\",/' | tr -d '\n'; } | try quotes.yml
