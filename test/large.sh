#!/bin/sh
# Takes a large session through the built program, $PROGRAM: 20,000 changed settings in each format,
# 5,000 cached files, and a name and a value that aren't UTF-8.
set -eu

export HOME="$PWD/home"
unset XDG_CONFIG_HOME XDG_DATA_HOME XDG_STATE_HOME XDG_CACHE_HOME
mkdir home
cat > tool <<'END'
#!/bin/sh
[ $# = 1 ] || exit 0
mkdir -p ~/big && cd ~/big
seq 20000 | sed "s/.*/[s&]\nk = $1/" > a.ini
seq 20000 | sed "s/.*/[s&]\nk = '$1'/" > a.toml
{ [ "$1" = 1 ] || seq 20000 | sed "s/.*/new.k& = 0/"; echo "t = { $(seq -s, -f "k%g = $1" 20000) }"; } > b.toml
{ echo '['; seq 20000 | sed "s/.*/  {\"key\": $1},/"; echo '  0 ]'; } > list.json
seq 20000 | sed "s/.*/k&:\n  - $1/" > a.yml
seq 20000 | sed "s/.*/call f(&, $1)/" > a.vim
{ echo '{'; seq 20000 | sed "s/.*/  \"k&\": [$1],/"; echo '  "end": 0 }'; } > a.json
printf 'k = \351%s\n' "$1" > "$(printf 'caf\351')"
[ "$1" = 1 ] || { mkdir ~/.cache && cd ~/.cache && seq 5000 | xargs touch; }
END
chmod +x tool
./tool 1

"$PROGRAM" run -s big --session s ./tool 2 2> err
grep -qF '.cache/: 5000 files' err
"$PROGRAM" list s 2> err | head -n 1 > out
[ "$(cat out err)" = Changes: ]
[ "$("$PROGRAM" merge s --all)" = 'Merged 140,002 changes.' ]
diff -r home/big s/home/big
[ ! -e home/.cache ]

# A thousand marks, each of which covers just its own item.
[ "$("$PROGRAM" mark s offer $(seq 1000) | grep -c '^Added: offer .cache/')" = 1000 ]
[ "$("$PROGRAM" merge s --all)" = 'Merged 1,000 changes.' ]

# The same merge again, with a copy of each file.
cp s/seeded/big/* home/big
[ "$("$PROGRAM" merge s --all --backup | grep -ac '^Saved big/')" = 8 ]
for seeded in s/seeded/big/*; do
  name=${seeded#s/seeded/}
  cmp "$seeded" "home/$name.orig"
  cmp "s/home/$name" "home/$name"
done
