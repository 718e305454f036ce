#!/bin/sh
# Tries the built program, $PROGRAM, on real programs and files. It runs in an empty folder.
set -eu

# Runs a command, saves what it prints in the files out and err, and checks its exit code.
expect_exit() {
  expected_code=$1
  shift
  code=0
  "$@" > out 2> err || code=$?
  if [ "$code" != "$expected_code" ]; then
    echo "$*: expected exit code $expected_code, but got $code: $(cat err)"
    exit 1
  fi
}

expect_text() {
  grep -qF -- "$2" "$1" || { echo "expected '$2' in $1, but got: $(cat "$1")"; exit 1; }
}

here=$(pwd -P)
export HOME="$here/home" TMPDIR="$here/tmp"
unset XDG_CONFIG_HOME XDG_DATA_HOME XDG_STATE_HOME XDG_CACHE_HOME
mkdir -p home/.ssh tmp repo
chmod 700 home/.ssh
echo 'Port 22' > home/.ssh/config
chmod 600 home/.ssh/config
echo 'a = 1' > repo/rc
ln -s ../repo/rc home/.rc

# The program gets its arguments, its input and a home of copies, and its exit code comes back.
echo typed > in
ZDOTDIR="$HOME/zsh" expect_exit 7 "$PROGRAM" run -s .rc -s "$HOME/.ssh" --session s --idle-args '-c :' sh -c '
  cat; echo "$HOME $XDG_CONFIG_HOME $ZDOTDIR $1"
  stat -c %a ~/.ssh ~/.ssh/config | xargs
  echo "a = 2" > ~/.rc
  exit 7' sh -x < in
expect_text out typed
expect_text out "$here/s/home $here/s/home/.config $here/s/home/zsh -x"
expect_text out '700 600'
expect_text repo/rc 'a = 1'

# Every run has all the home variables in the throwaway home, wherever they led before.
cat > variables <<'END'
printf '%s\n' "$HOME" "$XDG_CONFIG_HOME" "$XDG_DATA_HOME" "$XDG_STATE_HOME" "$XDG_CACHE_HOME" > ~/seen
END
XDG_CONFIG_HOME="$HOME/../repo" XDG_DATA_HOME="$HOME/data" XDG_STATE_HOME=relative XDG_CACHE_HOME= \
  expect_exit 0 "$PROGRAM" run --session v --idle-args variables sh variables
printf "$here/v/home%s\n" '' /.config /data /.local/state /.cache > expected
for run in idle-1 idle-2 home; do diff expected v/$run/seen; done

# So has a list of paths.
KUBECONFIG="$HOME/.rc:/etc/kube" expect_exit 0 "$PROGRAM" run -s .rc --session k --idle-args '-c :' sh -c '
  echo "a = 5" > "${KUBECONFIG%:*}"; echo "$KUBECONFIG"'
expect_text repo/rc 'a = 1'
expect_text out "$here/k/home/.rc:/etc/kube"

# Nothing but a session is discarded, and an existing folder doesn't become one.
expect_exit 2 "$PROGRAM" discard repo
expect_exit 2 "$PROGRAM" run --session repo true
expect_exit 0 "$PROGRAM" discard s
[ ! -e s ]
[ -e repo/rc ]

# A run that can't start leaves nothing behind.
expect_exit 127 "$PROGRAM" run no-such-program
expect_exit 126 "$PROGRAM" run repo/rc
expect_exit 2 "$PROGRAM" run -s .typo true
[ -z "$(ls tmp)" ]

# An idle run has a terminal and only its own arguments, and is asked to stop when its time is up.
# It can draw without limit, and what it leaves running is stopped too.
cat > tool <<'END'
#!/bin/sh
[ "$1" = real ] && exit
[ -t 0 ] && [ -t 1 ] && echo "$*" > ~/arguments
setsid sleep 60 &
echo $! > ~/daemon
trap 'echo saved > ~/on-exit; exit' TERM
head -c 1000000 /dev/zero
echo drawn > ~/drawn
while :; do sleep 0.1; done
END
chmod +x tool
expect_exit 0 "$PROGRAM" run --keep --session s --idle-time 3s --idle-args "-a 'b c'" ./tool real
for run in s/idle-1 s/idle-2; do
  expect_text $run/arguments '-a b c'
  expect_text $run/drawn drawn
  expect_text $run/on-exit saved
  if kill -0 "$(cat $run/daemon)" 2> /dev/null; then echo "$run left a process"; exit 1; fi
done
[ -z "$(ls s/home)" ]

# A signal during the idle runs leaves nothing behind.
"$PROGRAM" run --idle-time 1m --idle-args idle ./tool real 2> err &
until [ -e tmp/*/home/drawn ]; do sleep 0.1; done
kill $!
expect_exit 143 wait $!
[ -z "$(ls tmp)" ]
"$PROGRAM" discard s

# A merge goes through a link and keeps modes, and what's new is as private as the program made it.
chmod 640 repo/rc
expect_exit 0 "$PROGRAM" run -s .rc --session s --idle-args '-c :' sh -c '
  echo "a=2" > ~/.rc
  umask 077; mkdir ~/.keys; echo secret > ~/.keys/key; mkfifo ~/pipe'
expect_exit 0 "$PROGRAM" merge s --all
[ -L home/.rc ]
expect_text repo/rc 'a = 2'
[ "$(stat -c %a repo/rc home/.keys home/.keys/key | xargs)" = '640 700 600' ]
"$PROGRAM" discard s

# Removing an original that's a link leaves the file that it led to.
expect_exit 0 "$PROGRAM" run -s .rc --session s --idle-args '-c :' sh -c 'rm ~/.rc'
expect_exit 0 "$PROGRAM" merge s --all
[ ! -L home/.rc ]
[ -e repo/rc ]
"$PROGRAM" discard s

# A child that it only inherited from the shell is neither waited for nor stopped.
(sleep 60 & echo $! > bystander; exec "$PROGRAM" run true 2> err)
expect_text err 'Nothing changed'
kill "$(cat bystander)"

# Removing one copy of a folder that was seeded under two names leaves the original of the other.
mkdir -p twice/.vim
echo 'set x' > twice/.vim/rc
ln -s .vim twice/.nvim
expect_exit 0 "$PROGRAM" run -f twice -s . --session twice.s --idle-args '-c :' sh -c 'rm -r ~/.nvim'
expect_exit 1 "$PROGRAM" merge twice.s --all
expect_text out '.nvim/rc: file removed, but .vim/rc is the same file'
expect_text twice/.vim/rc 'set x'

# A path into the throwaway home is merged as one into the real home, even with its slashes escaped.
cat > escaping <<'END'
printf '{"folder": "%s"}\n' "$HOME/x" | sed 's,/,\\/,g' > ~/a.json
END
expect_exit 0 "$PROGRAM" run --session escaped sh escaping
expect_exit 0 "$PROGRAM" merge escaped --all
tr -d '\\' < home/a.json > plain
expect_text plain "\"$here/home/x\""
