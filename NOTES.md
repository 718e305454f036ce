# Notes

## Rules that must always hold
1. My originals change only for the items that I accepted, and .tryhome-rules also for my marks.
2. A line that I accepted no change to keeps its exact text, ending included.
3. An edit that I made to an original meanwhile is never overwritten, unless I choose that for that
   conflict.
4. Churn is always listed, and is merged only if I ask for that item.
5. The throwaway home has copies, never links to my originals, and the home variables point at it.
6. A crash or a full disk never leaves an original half written, and never loses a session whose
   changes I haven't decided on.
7. A merge never turns a valid JSON or TOML original into an invalid one. It refuses the file instead.
   Each merged JSON value means what it did in the session.
8. A change of meaning is never hidden as a change of spelling.
9. A merge never gives an existing original a permission that it lacked.
10. My rules only decide whether an item is churn. They never hide, split or renumber items, merge one
    unasked, or overwrite my own edit.
11. A rule that marking adds matches its item's names and no others, whatever characters they have.
    Names that `list` shows alike are one name to a rule.
12. With `--backup`, no merge changes or removes an original until a whole copy of it, byte for byte, is
    on the disk.
13. No file behind a linked folder is removed unless I choose that for its conflict.
14. Merging a block that either of us added or removed never gives its lines to another block that was there.

## Other rules

### Running
- Seeding follows links, and leaves out sockets, pipes, circles and the collection's own .git. A
  chosen path that's missing is an error. Copies keep their modes, less the umask, but are always
  writable.
- A variable that holds a path in the real home or the collection is moved if that path was seeded or
  is inside a seeded folder, whether or not it exists. So it is if its name has CONFIG in it, ends in
  RC or HISTFILE, or is ZDOTDIR or GNUPGHOME. PKG_CONFIG variables, PATH, PWD, OLDPWD and
  XDG_RUNTIME_DIR stay, and XAUTHORITY is set to the real one if it's needed. In a list of full paths
  with colons between them, each is moved as it would be alone.
- A path that leads to an existing socket or pipe stays, even by a link or in a list. That's looked at
  once, before the idle runs. HOME and the four XDG folders move even so, by rule 5.
- Seeding .config/foo doesn't make .config a seeded folder. Seeding all of a `--from` collection makes
  each of its folders one in the real home too, but not the real home itself.
- A variable that points outside the home and the collection isn't moved, even GIT_CONFIG_GLOBAL. That
  goes by spelling, so no link is followed, and a path with `..` in it counts as outside.
- An idle run is the program with no arguments, unless `--idle-args` gives it some. Repeating
  `git config user.name Ann` would make the change itself look like churn.
- Each idle run starts from a fresh copy, in the user's working folder, on a hidden terminal. It gets
  SIGTERM when its time is up, and SIGKILL 2 seconds later. The second starts a second after the first.
- In the real session, Ctrl-C is the program's. SIGTERM and SIGHUP are passed on, and then no
  questions are asked. Processes left in the background are waited for, until Ctrl-C or `--no-wait`
  stops them.
- A session is a private folder in $TMPDIR, which one command at a time can use. It's synced when the
  program has ended. If that fails, there's a warning, and the review goes on.

### Comparing
- A list is one setting, even if it's all of a JSON file. A change to a name or a section that occurs twice, or to a TOML `[[table]]`,
  has that file compared by lines. So does moving a setting between two such sections, or joining them,
  and so does syntax that we can't read.
- An INI or `name value` file is compared by lines in three more cases, though git's config isn't:
  - The session reorders its seeded settings, and in either version a value uses another of that
    version's settings, as `$NAME`, `${NAME}` or `${NAME:-default}`. `export PATH` and `$PATH` both set PATH.
  - The session adds, removes or changes a line that begins with `#include`, `#define` or `#undef`,
    indented or not, or a first line that begins with `#!`. Swapping two is a change, but moving one
    among the settings isn't.
  - Neither version has a setting. A section's header isn't one, and a new file's seeded version has none.
- A file anywhere below a folder named .ssh is compared by lines if the seeded version or the session's
  has a `Host` or `Match` line, in any case, and even as `Host=lab`. Each such line begins a block, and
  indentation says nothing there.
- In a file that's compared by lines, if the seeded version or the session's has both kinds of ending, a
  CR before a line break is part of that line. Adding or removing one is then a change, shown as `^M`,
  and merged as the session has it. A CR at the very end of a file of LF lines counts as the other kind.
- In every other file, endings are layout, so turning all LF to all CRLF, or back, is too. Merged lines
  end as the original's first line does.
- A CR that only the original has gained is layout too. It stays unless I accept a change to that very
  line, which isn't a conflict.
- A setting is named as the seeded file writes it, or else as the session does. In JSON, YAML and TOML,
  a name's quotes and escapes make no difference, like a value's. Nor does the order of a mapping's
  members, YAML's `|` or `>` for the same string, or `[[table]]` for a list of inline tables.
- In git's config, known by a name such as .gitconfig or git/config, case makes no difference to a name,
  apart from a subsection's.
- A list inside a JSON object is shown on one line.
- In a file that's compared by name, changes of comments, order or indentation aren't listed beside a
  changed setting. If they're all that changed, the whole file is one item of churn.
- A change of mode alone is no item, nor is an empty folder.
- If the session adds or changes a `#` comment after an INI or `name value` setting that was seeded, each
  such comment in that file counts as part of its value. That isn't so for git's config. Otherwise it's
  a comment, so `Name=Issue # 1` changed to `Name=Other` is merged as `Name=Other # 1`.
- A comment that I add to the original makes a conflict of any change that would take it away, unless
  the seeded file has the same comment on some setting.
- By lines, we guess at blocks from headers, indentation and blank lines. Where we can't tell which block
  a line went to, and I've edited those blocks, a change there has no single place.
- A renamed block is the same block, if any of its lines is left. So it gets a line that the other added.
- Where one of us removed a block, and the other added a line inside it or at its end, the session's changes
  there have no single place. That takes in the blank lines removed with it, and the comments above it. An
  added comment counts if it's in the block, but a blank line doesn't, and nor does a new block after it.
- Nor is there a place where one of us adds or changes a line of a block, and the other begins a new block
  just above it, comments and blank lines aside. Nor where one replaced some lines with a block, and the
  other edited there.
- By lines, there are no conflicts by name. If the session and I add one setting in different places,
  the merge has both, unless that makes TOML invalid.
- If both idle runs write one value and the session writes another, it's offered if they only added
  a default or dropped the setting. If they overwrote a value that the user had, it's churn, as a
  date would be. New quotes, case, spacing or `12.0` for `12` don't count as overwriting, but `true`
  for `yes` does.
- A block of added lines is one item, so it's churn as a whole if the idle runs disagree about it.
  That includes a new file that's compared by lines.
- Whatever the idle runs do, a file that no rule offers is churn if it's in .cache, .local/state or
  another folder that's named as a cache or logs, or if it's named as a log, a history or a temporary
  file (src/caches.stet). So is a new file with a name like those that both idle runs made up.
- So is everything in the folders that the program was given as XDG_STATE_HOME and XDG_CACHE_HOME,
  whatever their names, unless that folder is the home, or is or holds XDG_CONFIG_HOME. The session
  records them, so later commands agree. One from before that was recorded goes by names alone.
- Links and special files in the throwaway home are listed, and never followed or merged.
- A file or a folder that the program left unreadable is listed, and the session is kept for it.
- In YAML, a block of text at the end of a file has no last line break if the file has none. If that
  file would be compared by lines, it's taken whole.
- In text, the throwaway home's path is offered as the real home's, even with JSON's escapes or in a URL.
- An original that wasn't seeded is compared too, so a different value there is a conflict.
- If the original has been removed, can't be read, or has no single place for a setting, that
  conflict can't be overwritten. The session is then kept, to copy from by hand. But a file that's taken
  whole can be put back. An original isn't removed while a link makes it a file that the session kept.
- Removing a file that's reached through a link to a folder is a conflict, which names the first such
  link below the top of the collection. It does so even if I've also edited the file. The links are
  looked at again as it's removed, and overwriting the conflict leaves them as they are.

### My rules, in .tryhome-rules
- The last rule that matches an item decides whether it's churn. One that's only comments or layout
  stays churn, even in a file that's named as a cache. Any other such file is offered whole.
- A line is bad if it has another first word, no pattern for files, or a `\` with nothing after it. So
  is an indented rule or comment. Lines may end in CRLF, and added ones end as the first does.
- Spaces count in a pattern, even at its end. An empty pattern for settings matches an empty name. No
  file's name begins with `./` or `/`, or ends in `/`, so a pattern that does matches nothing.
- By lines, a pattern is matched against the lines as they're shown, `^M` included, and not against
  `line 3`. Its own indentation is ignored too. A line of only white space is blank.
- `run` reads the rules before it starts anything, and again when the program has ended.
- Marking only adds to the end of the rules, as they are when it saves. It skips a rule if that same
  rule is the last to match the item, but not if a wider one is.
- A name can't be marked if `list` can't show it as it is: if it has a control character, such as a
  tab, a direction mark, or a byte that isn't UTF-8. With `--file`, only the file's name counts.
- `mark` exits with 2 if it's given no number, or if the rules can't be saved.
- A review saves its marks after its merges, in the order that I made them, and prints `Added: ` for
  each. The merges stand if the marks can't be saved, as when the rules have gained a bad line meanwhile.
- What I mark in a review can still be named at its last question. That's asked if any churn has had no
  question of its own.
- A conflict that can't be overwritten keeps the session, even if a mark from that review covers it.

### Merging
- A file takes all of its accepted changes or none. It's replaced, so its other hard links keep the old
  text and mode. A linked original is changed through its link, but removing it removes the link.
- An original that's saved keeps its mode, but loses each permission for group and others that the
  session's file lacks, unless the seeded copy lacked it too. One that wasn't seeded has no such
  exception. If it loses any, `Restricted .npmrc to mode 600.` comes before the count of changes.
  Folders keep their modes. Under umask 077 the seeded copy is 600 already, so a 644 original stays 644.
- The old file is restricted before the new one is written, so a crash can leave it private with its
  old text. If it's another user's, and so can't be restricted, nothing is merged into it.
- A read-only original isn't replaced, and nothing in a read-only folder is changed. A read-only file
  in another folder can be removed, as by rm.
- By lines, a merge that takes only some lines of a block that the session removed is refused, with the
  numbers of the rest, apart from blank lines and those that are gone already. By rule 14, so is one that
  takes only some items of a block that it added: `part of an added block would be left out. Also name 3.`
- By rule 14 too, overwriting can't put back only some lines of a block that I removed:
  `part of a block that you removed would come back.`
- Rule 7 goes for a file that's compared by lines or taken whole too, but not for removing one. An
  original is JSON if it's named .json or .jsonc, or if it's a JSON object or list that isn't named as
  YAML, TOML, .jsonl or .ndjson and isn't compared as INI.
- JSON can't gain comments, trailing commas or NaN unless the original has them. A .jsonc file counts
  as having comments, and so does one with trailing commas or NaN. One with comments can gain the
  session's trailing commas, unless the session's file needs a still looser reader.
- A JSON value is merged without the comments and trailing commas that the original can't gain. A
  comment goes with the spaces and tabs before it, and its line break stays. The rest is as the session
  spells it. NaN is refused, and so is an invalid merge by lines or of a whole file.
- An original is TOML if it's named .toml. One that's valid as TOML 1.0 can't gain 1.1's syntax. One
  that's nested more than 100 deep can't be checked, so it's refused unless the merge ends that.
- A new setting follows the one before it in the session, a new section goes last, and a new JSON
  member goes first.
- Rule 2 gives way only to punctuation. A removed member takes one comma with it, which may be on its
  neighbor's line, as it is for an object's last member. A new one may join a line on which its braces
  have several parts. A last line with no ending gets one if a line is added below it. One that's
  replaced has one if the session's has.
- A new TOML setting takes the form that the original has for its table. A table that's only implied
  there, as `a` is by `[a.b]`, gets a header. A new table has the session's form, but inside an inline
  table it has no header. In an inline table with a pair to a line, a new one goes above its neighbor.
- A section or an object that the session removed goes with its last setting. Its comments stay,
  except in JSON.
- A new file comes with its comments if all of it is accepted, and otherwise with just those settings.
- What was typed at the terminal before the first question is dropped.
- Quitting a review, or the end of its input, merges what has been accepted so far. Ctrl-C merges
  nothing. Both keep the session, and so does `merge`.

### Copies, with `--backup`
- Each original that a merge changes or removes first gets one copy beside it, or beside its link, with
  `.orig` added to its name. A file that can't be given one isn't merged. Marking makes none, and a
  session doesn't remember the option.
- A copy is a plain file with the original's group, ACL and permissions, whatever the umask, less those
  that the merge takes away. It has no set-ID or sticky bit.
- `Saved .vimrc.orig.` comes after any `Restricted` lines, in the order that the files are numbered.
- Whatever has the copy's name already stays as it is. It counts as the copy if it's a separate plain file
  with just the right bytes and mode, so a merge that was cut short can be run again. Otherwise the file isn't
  merged, even if that's the copy from an earlier merge.
- If the original then can't be changed, as when it's read-only, the copy that was just made is removed.
  It stays, and is reported, if the original may have changed after all.
- A merge doesn't change a copy that it has saved. If I accept changes to both `a` and `a.orig`, and `a`
  gets its copy, `a.orig` isn't merged. To later commands, a copy is an original like any other.
- If a linked folder gives a file two names, and I accept changes under both, the second finds its copy's
  name taken, and isn't merged.
- No copy is made in a folder that can't be read, since its name couldn't be synced there.
