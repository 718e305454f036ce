# tryhome

tryhome lets you try a program without letting it scribble over your configuration files. It runs the
program in a throwaway home folder, with copies of the files that you choose. Afterward it offers each
setting that changed, and merges the ones that you accept into your own files, which it calls the
*originals*. It keeps those changes apart from *churn*: the caches, counters and timestamps that a program
writes by itself.

It's for Linux, and it isn't a sandbox. Read [Limits](#limits) before you trust it with a file that you
have no other copy of.

## Trying a program

Build tryhome with `stet release -o out/tryhome`, and put `out` on your PATH. Then name the files to copy,
or *seed*, and the program to try, as in `tryhome run --seed .vimrc vim`.

That first runs vim idle twice, for 2 seconds each, to see what it changes by itself. Then it starts vim for
you to use, which is the *session*. When vim exits, tryhome asks about each change, merges the ones that
you accept, and removes the throwaway home.

`--seed` takes a file or a folder, and can be repeated. The originals are in your home folder, unless you
name another *collection* with `--from`, which is any folder that's laid out like a home. The idle runs get
no arguments unless you pass `--idle-args`. `tryhome run --help` describes the other options.

## An example

You can type this as it is, and it changes nothing outside /tmp/demo. The program to try is a small script,
which counts its launches and sets a theme if it's given one.

    $ mkdir -p /tmp/demo/mine && cd /tmp/demo
    $ printf 'theme = light  # my choice\nlaunches = 4\n' > mine/.paintrc
    $ echo '#!/bin/sh' > paint && chmod +x paint
    $ echo 'printf "launches=5\ntheme=${1:-light}\n" > ~/.paintrc' >> paint
    $ tryhome run --from mine --seed .paintrc --session trial ./paint dark < /dev/null
    tryhome: two idle runs, to see what changes by itself
    tryhome: starting ./paint in /tmp/demo/trial/home
    Changes:
       2  .paintrc: theme: light -> dark

    Churn, which is only merged if you ask for it by number:
       1  .paintrc: launches: 4 -> 5 (the idle runs did the same)
    tryhome: the session is kept in /tmp/demo/trial, to review, list, merge or discard
    $ tryhome merge trial --all --backup
    Saved .paintrc.orig.
    Merged 1 change.
    $ cat mine/.paintrc
    theme = dark  # my choice
    launches = 4
    $ tryhome discard trial

Only the theme was merged. The count, the comment and the layout are as they were, though the program
rewrote the whole file. Without `< /dev/null`, `run` would have asked you about the theme straight away.

## Deciding later

If you quit the questions, or there's no terminal to ask on, the session is kept for these commands.

| Command | What it does |
|-|-|
| `list SESSION` | It shows the changes and the churn, as numbered items. |
| `review SESSION` | It asks the questions again. |
| `merge SESSION --all` | It merges every change, apart from churn and conflicts. |
| `merge SESSION 2 5` | It merges those items, even if they're churn. |
| `merge SESSION 3 --overwrite` | It settles that conflict in the session's favor. |
| `mark SESSION churn 2 5` | It adds a rule that those items are churn, or with `offer`, that they aren't. |
| `discard SESSION` | It removes the session. |

A change is a *conflict* if you've also edited that setting in the original. Removing a file that's reached
through a link to a folder is a conflict too, since `rm -r` would have spared it. Its line ends
`, but it's behind the link .app/docs`.

tryhome exits with 1 if something that you asked for wasn't merged, and with 2 for any other trouble. `run`
passes on the program's own code if that isn't 0, or 126 or 127 if it can't be started.

## Keeping a copy

With `--backup`, `run`, `review` and `merge` save each original before they change or remove it. The copy
has `.orig` added to its name, and goes beside the original, or beside its link. A kept session doesn't
remember the option. Limits has one case in which a copy isn't the old text.

The copy is a plain file with the original's permissions, less any that the merge takes away. A file that
can't be given its copy isn't merged, the session is kept, and the exit code is 1. That includes when
something else has the copy's name, even an earlier copy: move or remove that, and merge again.

## Saying what's churn

Idle runs miss what a program only writes in use. Put your own rules in `.tryhome-rules`, at the top of
the collection. Blank lines and lines that begin with `#` are skipped.

    churn .vim/undo
    churn .config/*/edrc: [Window] *
    offer .config/ed/edrc: [Window] font

A rule has a pattern for files and, after `: `, may have one for settings. The last rule that matches
an item decides. `offer` outweighs the idle runs and a file's name, but a change of only comments or
layout stays churn. A bad line, or rules that can't be read, stop every command but `discard` with exit 2.

- A pattern matches a whole name as `list` shows it, and case and spaces count. `*` matches any run of
  characters, but no `/` in a file's name. `\` makes the next character plain.
- A folder covers everything in it. Write it with no `/` at the end.
- A pattern for settings never matches a file that's taken whole, such as a cache. In a file that's
  compared by lines, it has to match every line that the item removes or adds, and at least one. Blank
  lines and indentation don't count.

`mark` writes rules for you. Each names its item's file and setting, or with `--file` just the file,
which is the only way for an item that's compared by lines. A name with a control character, or that
isn't UTF-8, can't be marked.

In a review, `c` marks an item as churn, and `f` marks its file. Both mean no. What the new rule covers
isn't asked about, but you can name it at the last question, like other churn. Quitting saves the marks,
and Ctrl-C doesn't. If they can't be saved, the session is kept and the exit code is 1.

## What counts as a setting

JSON (with comments), YAML, TOML, INI, git's config and `name value` files are compared by name, so it
doesn't matter if the program reorders them or spaces them differently. A list is one setting, even if
it's all of a JSON file. Other text is compared by lines, so that a setting is one line, or the lines
that were added in one place. A binary file is taken whole.

An INI or `name value` file is compared by lines if the session changes its `#include`, `#define`,
`#undef` or opening `#!` lines, or reorders it while one setting uses another, as in a .profile. So is
one with no setting in either version, and any file in .ssh that has a `Host` or `Match` line. By lines,
in a file that has both kinds of line ending, a CR is part of its line, and is shown as `^M`.

In JSON, YAML and TOML, quotes, escapes and the layout of a list make no difference either, and nor
does whether a TOML table has a header, dotted names or braces. Their values are shown and merged as
the file spells them. Where two spellings may not mean the same, the change is offered:
- Numbers, booleans, dates and nulls are compared as written, so `1.0` to `1` is a change.
- In YAML, so are the quotes around a word that some reader takes for other than a string, such as
  `10`, `true`, `no`, `y`, `~`, `1:30`, `2027-01-07` or `:name`.
- A YAML value is compared as written if it has a `?` key, an unusual line break, or, inside brackets,
  an anchor, a tag, `[a: b]` or `{a}`. An alias isn't looked up, and a mapping in braces is one setting.
- A string with half a surrogate pair is compared as written.
- Every spelling counts in a file that's compared by lines. That's one whose syntax we can't read, or
  in which a repeated name or a TOML `[[table]]` has changed.

A JSON value is merged without the comments and trailing commas that the original can't gain. If the
program made a file more private, so does a merge into it, and says `Restricted .npmrc to mode 600.`

If a merge would turn a valid JSON or TOML original into an invalid one, tryhome leaves that file as it
is, says so, and keeps the session. So it does if a merge would alter other settings or lines, or part a
YAML alias from its anchor. Accept more of its items together, or copy them by hand.

## Blocks

In a file that's compared by lines, a block is a header with its lines, or a line with those indented under
it and any that closes it.
- If you or the session removed a block, and the other added a line inside it or at its end, the session's
  changes there have no single place. Copy them by hand. A new block after it is no conflict.
- A block that the session removed or added is merged whole or not at all. If you accept only part of it,
  the file is refused: `part of a removed block would stay. Also name 4 6.`
- Overwriting can't put back just part of a block that you removed.

Blocks are a guess, with these limits:
- A header is `[name]`, `[[name]]` or `---`, and in .ssh only `Host` or `Match`. A closing line is indented as
  the first is, and begins with `}`, `]`, `)` or `</`, or is a word such as `fi`, `done` or `endif`. Any other
  block is only seen if its lines are indented, so unindented XML has none.
- A renamed block is the same block, so it gets a line that the other side added to it. A block that's
  replaced by one like it can pass for that one renamed. A second merge can make that mistake too, if the
  first put a new block where you had removed one.
- If several neighbors share most of their lines, and you both change them, one can still be taken for another.

## Limits

These are the known bugs and gaps. They're exceptions to anything else that this page says.

**These can lose a file or a setting, or expose a secret.**
- tryhome isn't a sandbox. It sets HOME, the XDG folders, variables such as ZDOTDIR that would lead past
  them, and those that point into what you seeded, unless that's to a socket or a pipe. A program can
  still reach your files by their full paths, through the working folder, or through a service that's
  already running, such as dconf or another copy of itself.
- A variable that points outside the home and the collection isn't moved, even GIT_CONFIG_GLOBAL. The
  program then changes the real file with no warning, and tryhome may say `Nothing changed.`
- If the session moves a file and the new one is churn, as it is in .local/state or if the idle runs make
  it too, the removal is still an ordinary change. Accepting just that in a review leaves you neither file.
- Removing a link in the middle of a chain breaks a file that the session kept. If `.vimrc` leads to
  `.vim/vimrc`, which is a link too, merging the removal of `.vim` leaves `.vimrc` leading nowhere.
- With `--backup`, if one merge changes a file both through a link and under its own name, the second copy
  already has the first name's changes. Only the first copy has the old text.
- A link that the program made is listed without its target and can't be merged, and a finished review
  removes it with the session. Pass `--keep` if you may want to copy one by hand.
- Under umask 077 the seeded copy of a 644 original is 600 already. So the program's chmod takes nothing
  away, and a token that it wrote is merged into a file that stays 644.
- Under umask 022 the seeded copy of a 664 original is 644. If the program makes that 600, the merge leaves
  the original at 620, which its group can still write to.
- An existing folder keeps its mode, even if the program made its copy private. So a 644 token that was
  safe in there is merged into a folder that others can read.
- A link's `--backup` copy is guarded by the link's folder. If only a private folder kept others from the
  file that it leads to, they may be able to read the copy.
- An INI or `name value` setting that ends in an escaped backslash or space, as git's `c:\\` and vim's
  `showbreak=>\ ` do, swallows the next line. Merging it can then drop that line, even a `[user]` header.
- By lines, if the idle runs move a line and the session also changes it, adding the new line is a change
  but removing the old one is churn. `--all` then leaves both, and the old value may win.
- By lines, you and the session can add one setting in different places. The merge then has both, with no
  conflict, so yours may lose.
- In a file such as .profile, a new variable can be merged above one that it uses, if you didn't seed the
  original or have reordered it since.
- A new section always goes last. So an `[include]` that the session put at the top of .gitconfig
  overrides your own settings once it's merged.
- YAML isn't checked for validity as JSON and TOML are, so a value that the program cut short, such as
  `b: [1,`, can be merged over a good one.
- In a file that's compared by name, changes of comments, order or indentation aren't listed beside a
  changed setting, even where they matter, as indentation does in AWS's config.
- A `#` after an INI value is usually taken for a comment. So `Name=Issue # 1` can keep its `# 1` when the
  session changes it to `Name=Other`, and a change to `Name=Issue` can go unlisted.
- A space at the end of an INI value is dropped, even in a .properties file, where it's part of the value.
  Adding just that space isn't listed beside another change.
- A CR that you add to the original is layout, unless the seeded file or the session's has both kinds of
  ending. Accepting a change to that very line drops it, with no conflict.

**These give a wrong answer that does less harm, or get in your way.**
- By lines, a line that has been merged can be offered and merged a second time, if you've also changed
  or removed the line above it.
- If the session removes both a file and a link to it, the merge can remove the file and then refuse the
  link as edited. The link is left leading nowhere, and is listed as "Already in the originals".
- The throwaway home's path is only replaced by the real home's in text. A binary file, such as a database,
  is merged with that path still in it, and with no warning.
- In a `file://` URL, the real home's path may not be escaped, so a space in it breaks the URL.
- An idle run doesn't wait for a program that goes into the background, so what that writes by itself is
  offered as a change and not as churn.
- If the idle runs write `1.0` for `1` inside a list, that counts as overwriting the list, so your own
  change to it is listed as churn.
- If the program dies with the terminal in raw mode, the questions echo nothing, Ctrl-C does nothing, and
  only Ctrl-J ends an answer.
- A second merge into a file with `--backup` is refused while the first one's copy is there, even within
  one session.
- A rule can't tell apart names that `list` shows alike, such as JSON's `"a.b"` and `b` inside `a`, or a
  setting's name from a line of that file that spells it.
- Each item is tried against each rule. With 145,000 items, that adds about a second for 1,000 rules.

## What's proved, and what's only tested

*Proved* means that Stet's prover has shown it for every input. *Checked* means that tryhome tests its own
result each time, and won't save one that fails. *Only tested* means that we've tried it on examples, or on
random inputs against a simpler model.

The proofs take the standard library on trust, such as that a save is all or nothing. They also share two
gaps, and Limits has known bugs in both:
- They start from the settings, comments and lines that tryhome's readers find in a file. Finding those is
  only tested.
- They go by a file's name. What a merge does to the same file under another name, through a link, is only
  tested.

**Only what you accept is merged.** It's proved that a merge only takes the items that it's asked for. Churn
has to be named by its number, and so does a conflict, along with the choice to overwrite. An original is only
replaced or removed if an item of that file was accepted, and with nobody to ask, `run` merges nothing. The
only other writes to the collection are marks, at the end of .tryhome-rules, and `--backup`'s copies.

It's only tested that what a merge is asked for is what you typed, so that "yes to all" leaves out churn and
keys typed ahead count for nothing. So is telling whether there's a terminal, and what's saved for a new file
or one that's taken whole.

**Churn is told apart, and listed.** It's proved that the idle runs make a setting churn if they disagree on
its value or reach the session's, and that they don't if they leave it alone. It's also proved that a changed
file that's compared has at least one item.

Finding the changed files, looking up a setting in what the idle runs left, and numbering and printing the
items are only tested. So is churn that's told by a file's name or folder.

**Other lines keep their text.** Unless you accept a file whole, every merge into an original is checked in
two ways. First, each line that's out of the accepted changes' reach must still be there, exactly, with its
ending and in its order. Second, the result is read back. By name, it must have the accepted values and no
other change. By lines, it must be the original with just the accepted lines changed, down to each CR where
that's part of its line.

It's proved that no such merge succeeds without keeping those lines, or by lines, with any other result. In
YAML, INI and plain lines, it's proved that the reach is only what you accepted, and a header that goes with it.

In JSON and TOML the reach also takes in a line whose comma goes or whose braces gain a setting, and that's
only tested. It's also only tested that ordinary merges pass the checks.

**Your own edits aren't overwritten.** Every merge checks that each accepted setting still has the value in
the original that it had when you were asked, or that `merge` found. It's proved that no merge succeeds
otherwise, that a change that isn't a conflict only replaces a value that's still as seeded, and that a review
only merges a conflict once you've agreed to overwrite it. The file is compared once more as it's saved or
removed, though an editor that saves just after that can still lose its edit.

Two merges at once are only tested, and so is the conflict that a comment of yours makes. By lines, which
line of your original a change belongs to is a guess, and only tested. Among blocks that look alike, removing
one and editing its neighbor can pass for renaming it.

**The throwaway home has copies, and the variables point at it.** It's proved that tryhome calls nothing that
makes a link, and writes each copy as a new file. It's also proved that every program that it starts is given
the session's home as HOME, and the four XDG folders as paths that begin with that.

It's only tested which files are seeded and which other variables move, that no such path climbs out again,
that none is set twice, and that the program sees them. Signals and background processes are only tested too.

**A failure loses nothing.** It's proved that an original is only written by the library's all-or-nothing
save, and that a session is only removed by `discard`, by a `run` that never got to the real session, or by
a finished review. That's one that found no change, or in which you answered all that it asked, and every
accepted item and mark was saved. A review keeps the session while a file in it can't be read, or a change
that isn't churn can't be offered. It doesn't keep it for a link that the program made.

It's only tested that a review asks about every change, that one which it skips as "Already in the originals"
really is there, and that a merge is on the disk before its session goes. Kills, power cuts and full or
failing disks are tested in a simulation, and read-only or unreadable files and folders for real.

**JSON and TOML stay valid.** This is checked on every merge, and it's proved that the check is never skipped.
So it's proved that a .json file that's strict JSON, by the standard library's specification, stays so, and
that no strict JSON is refused as invalid JSON. A .toml file that tryhome's reader finds valid stays so to
that reader. Every merge by name into an original also checks that, to the same readers, each accepted value
means what it did in the session, and it's proved that this is never skipped either.

It's only tested, against Python's readers, that tryhome's are right about TOML, and about JSON in files with
other names. JSON with comments, trailing commas or NaN is only tested too, and so is keeping the rest of a
value's spelling when those are dropped.

**A change of meaning isn't passed off as spelling.** It's proved that each value that differs between the
seeded file and the session's is an item, unless it's part of a larger value, which is compared instead. A
file is only called layout if no setting differs. Two strings or words only compare equal if they're of one
kind and have the same bytes, and two lists of those, or of such lists, only if their items do.

That says nothing of a line that's taken for a comment. In a file that has a setting, a change to just an
`#ifdef` or an `#ff0000` line is called layout.

Undoing quotes and escapes is only tested, and so are mappings inside a value, repeated names, TOML's forms of
a table and what counts as a comment. Models judge those, and so do Python's JSON and TOML readers and PyYAML,
where they're installed. It's also only tested when order, a line such as `#define` or a CR counts, and that a
file with no setting is compared by lines.

**A merge gives an original no new permission.** It takes away each permission for group and others that the
session's file lacks, unless the seeded copy lacked it too. Given those two modes, it's proved that just those
permissions are chosen. It's also proved that restricting a file only takes permissions away, and that if that
fails, nothing is saved over the file.

The mode that the saved file ends up with is only tested, both that it gains no permission and that it loses
the right ones. So is the message, and that other hard links and a file that wasn't saved get their mode back.
A simulation tests that no failure or second merge leaves the new text readable.

**Your rules only decide what's churn.** It's proved that applying them changes nothing else in an item, so a
conflict stays one, that the last rule that matches decides, and that an item that was found to be only layout
stays churn. It's also proved that `run` starts nothing until it has read the rules.

Reading the rules and matching their patterns are only tested. So is finding that a cache's change is only
layout, and that every item is still listed afterward.

**A mark names just its item.** Every mark is checked to read back as the rule that was meant. It's proved
that this rule matches its item, and no other file unless that's in a folder of the same name. If it names a
setting, it matches no setting of another name. It's also proved that `mark` merges nothing.

It's only tested that these are the names that `list` shows, which items can be marked, that each line is
added unless that rule already decides its item, and which questions a mark spares. Two commands that mark at
once are only tested too.

**With `--backup`, an original is copied first.** It's proved that a merge doesn't replace or remove an
original until the bytes that it has just read there are on the disk, under that name with `.orig` added. If
it changes one file under two names, the second copy already has the changes made under the first.

It's also proved that saving a copy replaces nothing. None is made without the option, for a new file, by
marking, or for changes that fail the checks above on other lines, your own edits, JSON or TOML. A merge only
takes back a copy that it has just made, and never once it has succeeded in changing or removing the original.

The copy's folder and mode and the messages are only tested, and its group and ACL are left to the standard
library. It's also only tested that the rest of the merge spares the copy, and that tryhome can tell whether a
save that failed left the original alone. Two merges at once, kills, power cuts and failing disks are tested
in a simulation.

**A file behind a linked folder is only removed if you choose that.** It's proved that if a merge finds a
linked folder above a file, it only removes that file as a conflict, which you have to name and overwrite.
Finding the link is only tested, even one that's made while a question is open, and so is the message.

**An added or removed block's lines don't join another block.** This is only tested, against a model of hosts
in ssh's config, TOML, XML and braces, and only within the limits under Blocks.
