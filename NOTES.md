# Notes

No question about the spec is open.

## Rules that must always hold
1. My originals change only for the items that I accepted, and .tryhome-rules also for my marks.
2. A line that I accepted no change to keeps its exact text, ending included.
3. An edit that I made to an original meanwhile is never overwritten, unless I choose that for that
   conflict.
4. Churn is always listed, and is merged only if I ask for that item.
5. The throwaway home has copies, never links to my originals, and the home variables point at it.
6. A crash or a full disk never leaves an original half written, and never loses a session whose
   changes I haven't decided on.
7. A merge never turns a valid JSON or TOML original into an invalid one. It refuses the file instead.
   Each merged JSON value means what it did in the session.
8. A change of meaning is never hidden as a change of spelling.
9. A merge never gives an existing original a permission that it lacked.
10. My rules only decide whether an item is churn. They never hide, split or renumber items, merge one
    unasked, or overwrite my own edit.
11. A rule that marking adds matches its item's names and no others, whatever characters they have.
    Names that `list` shows alike are one name to a rule.
12. With `--backup`, no merge changes or removes an original until a whole copy of it, byte for byte, is
    on the disk.
13. No file behind a linked folder is removed unless I choose that for its conflict.
14. Merging a block that either of us added or removed never gives its lines to another block that was there.

Today's program falls short of some of these, in the cases that README.md gives under Limits and Blocks:
- Rule 3, for a CR that I add, and for a setting that we each add in a different place.
- Rule 6, for a link that the program made, which goes with a finished review's session.
- Rule 8, for order, indentation, a `#` or a last space that has a meaning in a file that's compared by name.
- Rule 12, for a file that one merge changes under two names.
- Rule 14, where we guess wrongly at the blocks.

## Other rules
These are the ones that neither SPEC.md nor README.md gives. README.md's limits are exceptions to them too.

### Running
- Seeding follows links, and leaves out sockets, pipes, circles and the collection's own .git. A
  chosen path that's missing is an error. Copies keep their modes, less the umask, but are always
  writable.
- A variable that holds a path in the real home or the collection is moved if that path was seeded or
  is inside a seeded folder, whether or not it exists. So it is if its name has CONFIG in it, ends in
  RC or HISTFILE, or is ZDOTDIR or GNUPGHOME. That goes by spelling, so no link is followed, and a path
  with `..` in it counts as outside. In a list of full paths with colons between them, each is moved as it
  would be alone.
- Seeding .config/foo doesn't make .config a seeded folder. Seeding all of a `--from` collection makes
  each of its folders one in the real home too, but not the real home itself.
- PKG_CONFIG variables, PATH, PWD, OLDPWD and XDG_RUNTIME_DIR stay, and XAUTHORITY is set to the real one
  if it's needed. A path that leads to an existing socket or pipe stays too, even by a link or in a list,
  unless it's HOME or one of the four XDG folders. That's looked at once, before the idle runs.
- Each idle run starts from a fresh copy, in the user's working folder, on a hidden terminal. It gets
  SIGTERM when its time is up, and SIGKILL 2 seconds later. The second starts a second after the first.
- In the real session, Ctrl-C is the program's. SIGTERM and SIGHUP are passed on, and then no
  questions are asked. Processes left in the background are waited for, until Ctrl-C or `--no-wait`
  stops them.
- A session is a private folder in $TMPDIR, which one command at a time can use. It's synced when the
  program has ended. If that fails, there's a warning, and the review goes on.

### Comparing
- A section that occurs twice is a repeated name. Moving a setting between two such sections, or joining
  them, is a change to it.
- One setting uses another if its value has `$NAME`, `${NAME}` or `${NAME:-default}`, and the same version
  sets NAME. `export PATH` and `$PATH` both set PATH. Only the order of the seeded settings counts.
- Adding, removing or swapping `#include`, `#define` or `#undef` lines is a change, indented or not, but
  moving one among the settings isn't.
- A section's header isn't a setting, and a new file's seeded version has none.
- git's config is known by a name such as .gitconfig or git/config. It isn't compared by lines for its
  order, for such a `#` line or for having no setting, and a `#` after a value is always a comment. Case
  makes no difference to a name, apart from a subsection's.
- A `Host` or `Match` line counts anywhere below a folder named .ssh, in the seeded version or the
  session's, in any case, and even as `Host=lab`. Indentation says nothing there.
- By lines, a CR is part of its line if the seeded version or the session's has both kinds of ending, and
  is then merged as the session has it. A CR at the very end of a file of LF lines counts as the other kind.
  In every other file, endings are layout, so turning all LF to all CRLF is too, and merged lines end as the
  original's first line does.
- A setting is named as the seeded file writes it, or else as the session does. In JSON, YAML and TOML,
  a name's quotes and escapes make no difference, like a value's. Nor does the order of a mapping's
  members, YAML's `|` or `>` for the same string, or `[[table]]` for a list of inline tables.
- A list inside a JSON object is shown on one line.
- If only comments, order or indentation changed in a file that's compared by name, the whole file is one
  item of churn. A change of mode alone is no item, nor is an empty folder.
- If the session adds or changes a `#` comment after an INI or `name value` setting that was seeded, each
  such comment in that file counts as part of its value.
- In YAML, a block of text at the end of a file has no last line break if the file has none. If that
  file would be compared by lines, it's taken whole.
- In text, the throwaway home's path is offered as the real home's, even with JSON's escapes or in a URL,
  though a URL may lack the escapes that the real home needs.
- Links and special files in the throwaway home are listed, and never followed or merged. A file or a
  folder that the program left unreadable is listed too.

### Churn
- If both idle runs write one value and the session writes another, it's offered if they only added
  a default or dropped the setting. If they overwrote a value that the user had, it's churn, as a
  date would be. New quotes, case or spacing don't count as overwriting, and nor does `12.0` for `12`
  outside a list, but `true` for `yes` does.
- Lines that were added in one place are churn as a whole if the idle runs disagree about them. That
  includes a new file that's compared by lines.
- Whatever the idle runs do, a file that no rule offers is churn if it's in .cache, .local/state or
  another folder that's named as a cache or logs, or if it's named as a log, a history or a temporary
  file (src/caches.stet). So is a new file with a name like those that both idle runs made up.
- So is everything in the folders that the program was given as XDG_STATE_HOME and XDG_CACHE_HOME,
  whatever their names, unless that folder is the home, or is or holds XDG_CONFIG_HOME. The session
  records them, so later commands agree. One from before that was recorded goes by names alone.

### Conflicts
- An original that wasn't seeded is compared too, so a different value there is a conflict.
- A comment that I add to the original makes a conflict of any change that would take it away, unless
  the seeded file has the same comment on some setting.
- If the original has been removed, can't be read, or has no single place for a setting, that
  conflict can't be overwritten. The session is then kept, to copy from by hand, even if a mark from that
  review covers the conflict. But a file that's taken whole can be put back.
- An original isn't removed while a link makes it a file that the session kept, unless it's itself a link
  in the middle of a chain.
- The conflict for a file behind a linked folder names the first such link below the top of the collection,
  even if I've also edited the file. The links are looked at again as it's removed, and aren't removed
  with it.
- By lines, we guess at blocks from headers, indentation and blank lines. A renamed block is the same block
  if any of its lines is left. Beyond what README.md says, a change has no single place where:
  - we can't tell which block a line went to, and I've edited those blocks;
  - one of us adds or changes a line of a block, and the other begins a new block just above that line,
    comments and blank lines aside;
  - one of us replaced some lines with a block, and the other edited there.
- When one of us removes a block and the other adds to it, the blank lines removed with it and the comments
  above it have no place either. An added comment counts if it's in the block, but a blank line doesn't.

### My rules, in .tryhome-rules
- A file that's churn by its name is offered whole if a rule offers it, unless only its comments or layout
  changed.
- A line is bad if it has another first word, no pattern for files, or a `\` with nothing after it. So
  is an indented rule or comment. Lines may end in CRLF, and added ones end as the first does.
- Spaces count even at the end of a pattern. An empty pattern for settings matches an empty name. A pattern
  for files that begins with `./` or `/`, or ends in `/`, matches nothing.
- By lines, a pattern is matched against the lines as they're shown, `^M` included, and not against
  `line 3`. Its own indentation is ignored too. A line of only white space is blank.
- `run` reads the rules again when the program has ended.
- Marking adds to the rules as they are when it saves. It skips a rule if that same rule is the last to
  match the item, but not if a wider one is.
- A tab or a direction mark in a name counts as a control character. With `--file`, only the file's name
  has to be free of those.
- `mark` exits with 2 if it's given no number, or if the rules can't be saved.
- A review saves its marks after its merges, in the order that I made them, and prints `Added: ` for
  each. The merges stand if the marks can't be saved, as when the rules have gained a bad line meanwhile.

### Reviewing
- What was typed at the terminal before the first question is dropped.
- The last question, about churn, is asked if any churn has had no question of its own.
- Quitting a review, or the end of its input, merges what has been accepted so far. Ctrl-C merges
  nothing. Both keep the session, and so does `merge`.

### Merging
- A file takes all of its accepted changes or none. It's replaced, so its other hard links keep the old
  text and mode. A linked original is changed through its link, but removing it removes the link.
- A saved original that wasn't seeded loses every permission for group and others that the session's file
  lacks. A `Restricted` line comes before the count of changes.
- The old file is restricted before the new one is written, so a crash can leave it private with its
  old text. If it's another user's, and so can't be restricted, nothing is merged into it.
- A read-only original isn't replaced, and nothing in a read-only folder is changed. A read-only file
  in another folder can be removed, as by rm.
- A refusal for part of a block names the rest, apart from blank lines and what's merged already. For an
  added block it says `part of an added block would be left out. Also name 3.` For one that I removed, it
  says `part of a block that you removed would come back.`
- Rule 7 goes for a file that's compared by lines or taken whole too, but not for removing one. An
  original is JSON if it's named .json or .jsonc, or if it's a JSON object or list that isn't named as
  YAML, TOML, .jsonl or .ndjson and isn't compared as INI.
- JSON can't gain comments, trailing commas or NaN unless the original has them. A .jsonc file counts
  as having comments, and so does one with trailing commas or NaN. One with comments can gain the
  session's trailing commas, unless the session's file needs a still looser reader.
- A comment that's dropped from a JSON value goes with the spaces and tabs before it, and its line break
  stays. NaN isn't dropped, and nor is anything in a merge by lines or of a whole file, so those are refused.
- An original is TOML if it's named .toml. One that's valid as TOML 1.0 can't gain 1.1's syntax. One
  that's nested more than 100 deep can't be checked, so it's refused unless the merge ends that.
- A new setting follows the one before it in the session, where the original has that one. A new JSON
  member goes first.
- Rule 2 gives way only to punctuation. A removed member takes one comma with it, which may be on its
  neighbor's line, as it is for an object's last member. A new one may join a line on which its braces
  have several parts. A last line with no ending gets one if a line is added below it. One that's
  replaced has one if the session's has.
- A new TOML setting takes the form that the original has for its table. A table that's only implied
  there, as `a` is by `[a.b]`, gets a header. A new table has the session's form, but inside an inline
  table it has no header. In an inline table with a pair to a line, a new one goes above its neighbor.
- A section or an object that the session removed goes with its last setting. Its comments stay,
  except in JSON.
- A new file comes with its comments if all of it is accepted, and otherwise with just those settings.

### Copies, with `--backup`
- A copy has the original's group and ACL too, and no set-ID or sticky bit. The umask has no say.
- `Saved .vimrc.orig.` comes after any `Restricted` lines, in the order that the files are numbered.
- A separate plain file that has the copy's name, and just the right bytes and mode, counts as the copy. So
  a merge that was cut short can be run again.
- If an original can't be changed, as when it's read-only, the copy that was just made of it is removed.
  It stays, and is reported, if the original may have changed after all.
- A merge doesn't change a copy that it has saved. If I accept changes to both `a` and `a.orig`, and `a`
  gets its copy, `a.orig` isn't merged. To later commands, a copy is an original like any other.
- If a linked folder gives a file two names, and I accept changes under both, the second finds its copy's
  name taken, and isn't merged.
- No copy is made in a folder that can't be read, since its name couldn't be synced there.
