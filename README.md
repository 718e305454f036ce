# tryhome

Try a program without letting it scribble over your configuration files. tryhome runs it in a
throwaway home folder with copies of the files that you choose. Afterward it offers what you changed,
setting by setting, and keeps that apart from caches, timestamps and other churn. It's for Linux.

Build it with `stet release -o out/tryhome`.

    tryhome run --seed .vimrc vim

That runs vim idle twice, for 2 seconds each, to see what it changes by itself. Then it's yours. When
it exits, tryhome asks about each change, merges the ones that you accept, and removes the home.

`--seed` takes a file or a folder, and can be repeated. The originals are in your home folder, or in
any folder laid out like one that you name with `--from`. The idle runs get no arguments unless you
pass `--idle-args`. `tryhome run --help` has the rest.

## Deciding later

If you quit the questions, or there's no terminal to ask on, the session is kept.

    $ printf '[user]\n\tname = Ann  # me\n' > ~/.gitconfig
    $ tryhome run -s .gitconfig --session trial git config --global user.name Bo < /dev/null
    $ tryhome list trial
    Changes:
       1  .gitconfig: [user] name: Ann -> Bo
    $ tryhome merge trial 1
    Merged 1 change.
    $ tryhome discard trial

| Command | What it does |
|-|-|
| `review SESSION` | Asks the questions again |
| `merge SESSION --all` | Merges every change, apart from churn and conflicts |
| `merge SESSION 2 5` | Merges those items, even if they're churn |
| `merge SESSION 3 --overwrite` | Settles a conflict, where you also edited the original, in the session's favor |

It exits with 1 if something that you asked for wasn't merged, and with 2 for any other trouble. `run`
passes on the program's own code if that isn't 0, or 126 or 127 if it can't be started.

## What counts as a setting

JSON (with comments), YAML, TOML, INI, git's config and `name value` files are compared by name, so it
doesn't matter if the program reorders them or spaces them differently. A list is one setting, even if
it's all of a JSON file. In other text, a setting is a line, or a block of added lines. A binary file
is taken whole. NOTES.md has the details.

In JSON, YAML and TOML, quotes, escapes and the layout of a list make no difference either, and nor
does whether a TOML table has a header, dotted names or braces. Values are shown and merged as the
file spells them. Where two spellings may not mean the same, the change is offered:
- Numbers, booleans, dates and nulls are compared as written, so `1.0` to `1` is a change.
- In YAML, so are the quotes around a word that some reader takes for other than a string, such as
  `10`, `true`, `no`, `y`, `~`, `1:30`, `2027-01-07` or `:name`.
- A YAML value is compared as written if it has a `?` key, an unusual line break, or, inside brackets,
  an anchor, a tag, `[a: b]` or `{a}`. An alias isn't looked up, and a mapping in braces is one setting.
- A string with half a surrogate pair is compared as written.
- Every spelling counts in a file that's compared by lines. That's one whose syntax we can't read, or
  in which a repeated name or a TOML `[[table]]` has changed.

If a merge would turn a valid JSON or TOML original into an invalid one, tryhome leaves that file as it
is, says so, and keeps the session. Accept more of its items together, or copy them by hand.

**This isn't a sandbox.** It sets HOME, the XDG folders, and variables such as ZDOTDIR that would lead
past them. A program can still reach your files by their full paths, through the working folder, or
through a service that's already running, such as dconf or another copy of itself.

## What's proved, and what isn't

Proved:
- An item is only accepted if you asked for it. Churn has to be named by its number, and so does a
  conflict, along with the choice to overwrite. Reading your answers is only tested.
- The code that replaces or removes an original is only called for accepted items of that file, with
  the result of merging just those. When it has nobody to ask, `run` merges nothing. Telling whether
  there's a terminal is only tested.
- A setting is a conflict when the original's value is neither the seeded one nor the session's. It's
  churn if the idle runs disagree on it or reached the session's value, and it isn't on their account
  if they left it alone. Reading those values from the files is only tested.
- Editing a text keeps every byte outside the edited parts. Choosing those parts is only tested.
- A review only removes a session with changes once it has run to its end, and no merge has failed.
  That quitting doesn't count as its end is only tested.

Checked on every merge: each accepted setting still has the value in the original that you were
shown, or that `merge` found. A file that's compared by name is also read back before it's saved, and
must have the accepted values and no other change. An original that was valid JSON or TOML must still
be valid. It's proved that no merge skips that check, but telling what's valid is only tested, against
std's JSON reader and Python's TOML reader.

Only tested: that untouched lines keep their text, against a model of each format; that a TOML setting
is the same in every form, and that spellings are told from changes of meaning, against models too;
that an original is whole after a kill, a power cut or a failing disk; two merges at once; churn that's
told by a file's name; seeding, variables, signals and background processes.
