#!/bin/sh
# Gives an original two names in every way, and has a session of the built program, $PROGRAM, remove
# or rename one. Whatever is merged, each file that the session still has is an original too.
set -eu

try() (
  mkdir "$number" && cd "$number"
  mkdir -p home/a repo
  echo 'set x' > home/a/rc
  (cd home && eval "$1")
  "$PROGRAM" run -f home -s "$2" --keep --session s --idle-args '-c :' sh -c "cd && $3" 2> err
  "$PROGRAM" merge s --all > out || [ $? = 1 ]
  for name in $(cd s/home && find . -type f); do
    cmp "s/home/$name" "home/$name" || { echo "after '$1', '$3' lost $name"; exit 1; }
  done
)

number=0 runs=
for links in \
  'ln -s a b' \
  'mkdir b && ln -s ../a/rc b/rc' \
  'mv a ../repo && ln -s ../repo/a a && ln -s ../repo/a b' \
  'mv a/rc ../repo && ln -s ../../repo/rc a && ln -s a b' \
  'mkdir b && ln a/rc b/rc'
do
  for session in '. rm a/rc' '. rm -r b' '. mv b c' 'a mv a b'; do
    number=$((number + 1))
    try "$links" "${session%% *}" "${session#* }" < /dev/null &
    runs="$runs $!"
  done
done

failed=0
for run in $runs; do wait "$run" || failed=1; done
exit $failed
