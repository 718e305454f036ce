# Reviews

## 2027-01-07, of a9bc26b

Tried, through the built program:
- vim on a terminal, and `git config`. Links, chains of links, dangling links, and a file swapped for a
  folder. Odd and very long names, and names, variables and arguments that aren't UTF-8.
- `--backup` with a taken name, a repeat, five kills in a merge of 600 files, and then two merges at once.
- 10,000 drawn JSON, YAML, TOML, INI and plain files, many broken or edited on both sides, with Python's
  readers as judges. None caused a panic, or made a valid original invalid.
- A 3 GB cache file (3 s, and 3 GB of memory), 200,000 changes to one line of JSON (16 s), 100,000
  shuffled lines (3 s), and 28,000 changes among 30,000 identical lines (46 s).

Not tried: permissions that stop a user other than root, and ACLs.

### Bugs, worst first

Each begins with `tryhome run --seed . --session s --idle-args /dev/null sh SCRIPT`. "The session" is
what that script does in the throwaway home, and "I" edit the original afterward.

**1. A line for a block that the other side removed is merged into a different block.** `.ssh/config` is:

    Host work
      User ann

    Host lab
      HostName lab.example
      User ann

The session removes lines 3 to 6, which are all of `lab`. I add `  StrictHostKeyChecking no` to `lab`,
after line 5 or line 6. Then `merge s --all`.
- Right: a conflict, or "no single place", since we both changed `lab` (SPEC.md, and NOTES.md on blocks).
- Got: four plain changes, `Merged 4 changes.` and exit 0. The file is `Host work`, `  User ann`,
  `  StrictHostKeyChecking no`. So host keys are no longer checked for `work`, which neither of us touched.
- The result is the same if I remove `lab` and the session adds that line after line 6. In TOML, my
  `verify = false` likewise moves from a removed `[[host]]` to the one before it.

**2. A change of meaning is called "only comments or layout".** `.Xresources` has the two lines
`#define BG #000000` and `#define FG #ffffff`. The session changes `#000000` to `#222222`.
- Right: a change to line 1. Rule 8 says that a change of meaning is never hidden as one of spelling.
- Got: churn, as `file changed, now 38 bytes (only comments or layout changed)`, with no values shown.
  `merge s --all` merges nothing and exits with 0, even with the rule `offer .Xresources`.
- The same goes for a file that holds just a color, such as `#ff0000`. If a script is `#!/bin/sh` and
  `A=1`, and the session changes both lines, the new `#!/bin/bash` isn't listed or merged at all.

**3. Removing a link breaks a file that the session kept.** `.vimrc` is a link to `.vim/vimrc`, which is a
link to `../repo/vimrc`. Seed just `.vimrc` and `.vim`. The session runs `rm -r .vim`. Then `merge s --all`.
- Right: refuse, as it does when `.vim/vimrc` is a plain file. By NOTES.md, "An original isn't removed
  while a link makes it a file that the session kept."
- Got: `.vim/vimrc: file removed` is a plain change, and is merged with exit 0. `.vimrc` now leads nowhere.

**4. A line that has been merged is offered and merged again.** `.vimrc` has the lines `set number`,
`set tabstop=4` and `syntax on`. The session appends `colorscheme blue`. I remove `syntax on`. Then
`merge s --all`, twice, as one would after a merge that refused some other file.
- Right: after the first, the item is "Already in the originals", and the second merges nothing.
- Got: it's still under Changes, both say `Merged 1 change.`, and the file has `colorscheme blue` twice.
  Rewriting the line above after the first merge can do it too.

**5. A git value that ends in a backslash swallows the next line.** `.gitconfig` is
`[core]⏎⇥root = c:\\⏎[user]⏎⇥name = Ann⏎`, which is how git writes the value `c:\`. The session runs
`git config --global core.editor vi`.
- Right: one item, `[core] editor: (nothing) -> vi`.
- Got: three items, which are a two-line `[core] root`, `[core] name` removed and `[user] name` added.
  Only the first mentions the editor. `merge s 1` drops the `[user]` header, so git has `core.name=Ann`
  and no `user.name`.

**6. With `--backup`, a file's copy can be half merged.** `t` is `a=1⏎b=1⏎`, and `l` is a link to it. The
session sets `a=2` in `l`, and `b=2` in `t`. Then `merge s --all --backup`.
- Right: `t.orig` has what `t` held before the merge, as the ticket says, or else `t` is refused.
- Got: `Saved t.orig.` and exit 0, but it has `a=2⏎b=1⏎`. Putting it back doesn't undo the merge. Only
  `l.orig` has the old text.

**7. Removing a file and its link leaves the link.** `l` is a link to `a`. The session removes both. Then
`merge s --all`.
- Right: both go.
- Got: `Couldn't merge into l: it has been edited since the change was offered.`, though nobody edited it.
  `l` stays and leads nowhere. `list` then calls its removal "Already in the originals", so no later merge
  removes it.

**8. The real home isn't escaped in a URL.** HOME's last part is `Ann Lée`. The session adds the line
`file://$HOME/Docs Docs` to a file of GTK bookmarks, with the URL made by Python's `Path.as_uri`.
- Right: `…/Ann%20L%C3%A9e/Docs Docs`. By NOTES.md, the path is offered as the real home's even in a URL.
- Got: `…/Ann Lée/Docs Docs`, in which the URL ends at `Ann`.

### Known gaps, for the owner to decide

README.md or NOTES.md names each of these. I tried them, and they can hurt.
- **Should a link's copy be private if its file is?** `.netrc` was a link to a 644 file in a 700 folder.
  `--backup` put the old password in a 644 `.netrc.orig`, in a home that anyone can read.
- **Should umask 077 keep a file from being restricted?** The program wrote a token to `.npmrc` and made
  it 600. The merge put that token in the 644 original, with no warning.
- **Should order or indentation go unlisted beside a changed setting?** In AWS's config, the session moved
  `endpoint_url` out from under `s3 =`, and changed `region`. Only `region` was listed or merged.
- **Should ` # 1` count as a comment?** `Name=Issue # 1` changed to `Name=Other` was merged as
  `Name=Other # 1`. Changed to `Name=Issue`, beside another change, it wasn't listed.
- **Should there be a warning for a variable that leads outside?** With GIT_CONFIG_GLOBAL set so, git
  changed the real file, and tryhome said `Nothing changed.`
- **Should a link that the program made keep the session?** It's listed without its target, and a finished
  review removes it. So what `systemctl --user enable` would do can be neither merged nor copied by hand.
- **Should adding one setting in two places be a conflict, by lines?** I put `set sw=8` first, and the
  session put `set sw=2` last. The merge has both, so mine silently loses.
- **Should a second `--backup` merge into a file be refused?** That's NOTES.md's open question. It also
  stops `merge s 1 --backup` followed by `merge s 2 --backup`, within one session. Nothing is lost.
