# Reviews

## 2027-01-07, of a9bc26b

Tried, through the built program:
- vim on a terminal, and `git config`. Links, chains of links, dangling links, and a file swapped for a
  folder. Odd and very long names, and names, variables and arguments that aren't UTF-8.
- `--backup` with a taken name, a repeat, five kills in a merge of 600 files, and then two merges at once.
- 10,000 drawn JSON, YAML, TOML, INI and plain files, many broken or edited on both sides, with Python's
  readers as judges. None caused a panic, or made a valid original invalid.
- A 3 GB cache file (3 s, and 3 GB of memory), 200,000 changes to one line of JSON (16 s), 100,000
  shuffled lines (3 s), and 28,000 changes among 30,000 identical lines (46 s).

Not tried: permissions that stop a user other than root, and ACLs.

### Bugs, worst first

Each begins with `tryhome run --seed . --session s --idle-args /dev/null sh SCRIPT`. "The session" is
what that script does in the throwaway home, and "I" edit the original afterward.

**1. A line for a block that the other side removed is merged into a different block.** `.ssh/config` is:

    Host work
      User ann

    Host lab
      HostName lab.example
      User ann

The session removes lines 3 to 6, which are all of `lab`. I add `  StrictHostKeyChecking no` to `lab`,
after line 5 or line 6. Then `merge s --all`.
- Right: a conflict, or "no single place", since we both changed `lab` (SPEC.md, and NOTES.md on blocks).
- Got: four plain changes, `Merged 4 changes.` and exit 0. The file is `Host work`, `  User ann`,
  `  StrictHostKeyChecking no`. So host keys are no longer checked for `work`, which neither of us touched.
- The result is the same if I remove `lab` and the session adds that line after line 6. In TOML, my
  `verify = false` likewise moves from a removed `[[host]]` to the one before it.

**2. A change of meaning is called "only comments or layout".** `.Xresources` has the two lines
`#define BG #000000` and `#define FG #ffffff`. The session changes `#000000` to `#222222`.
- Right: a change to line 1. Rule 8 says that a change of meaning is never hidden as one of spelling.
- Got: churn, as `file changed, now 38 bytes (only comments or layout changed)`, with no values shown.
  `merge s --all` merges nothing and exits with 0, even with the rule `offer .Xresources`.
- The same goes for a file that holds just a color, such as `#ff0000`. If a script is `#!/bin/sh` and
  `A=1`, and the session changes both lines, the new `#!/bin/bash` isn't listed or merged at all.

**3. Removing a link breaks a file that the session kept.** `.vimrc` is a link to `.vim/vimrc`, which is a
link to `../repo/vimrc`. Seed just `.vimrc` and `.vim`. The session runs `rm -r .vim`. Then `merge s --all`.
- Right: refuse, as it does when `.vim/vimrc` is a plain file. By NOTES.md, "An original isn't removed
  while a link makes it a file that the session kept."
- Got: `.vim/vimrc: file removed` is a plain change, and is merged with exit 0. `.vimrc` now leads nowhere.

**4. A line that has been merged is offered and merged again.** `.vimrc` has the lines `set number`,
`set tabstop=4` and `syntax on`. The session appends `colorscheme blue`. I remove `syntax on`. Then
`merge s --all`, twice, as one would after a merge that refused some other file.
- Right: after the first, the item is "Already in the originals", and the second merges nothing.
- Got: it's still under Changes, both say `Merged 1 change.`, and the file has `colorscheme blue` twice.
  Rewriting the line above after the first merge can do it too.

**5. A git value that ends in a backslash swallows the next line.** `.gitconfig` is
`[core]⏎⇥root = c:\\⏎[user]⏎⇥name = Ann⏎`, which is how git writes the value `c:\`. The session runs
`git config --global core.editor vi`.
- Right: one item, `[core] editor: (nothing) -> vi`.
- Got: three items, which are a two-line `[core] root`, `[core] name` removed and `[user] name` added.
  Only the first mentions the editor. `merge s 1` drops the `[user]` header, so git has `core.name=Ann`
  and no `user.name`.

**6. With `--backup`, a file's copy can be half merged.** `t` is `a=1⏎b=1⏎`, and `l` is a link to it. The
session sets `a=2` in `l`, and `b=2` in `t`. Then `merge s --all --backup`.
- Right: `t.orig` has what `t` held before the merge, as the ticket says, or else `t` is refused.
- Got: `Saved t.orig.` and exit 0, but it has `a=2⏎b=1⏎`. Putting it back doesn't undo the merge. Only
  `l.orig` has the old text.

**7. Removing a file and its link leaves the link.** `l` is a link to `a`. The session removes both. Then
`merge s --all`.
- Right: both go.
- Got: `Couldn't merge into l: it has been edited since the change was offered.`, though nobody edited it.
  `l` stays and leads nowhere. `list` then calls its removal "Already in the originals", so no later merge
  removes it.

**8. The real home isn't escaped in a URL.** HOME's last part is `Ann Lée`. The session adds the line
`file://$HOME/Docs Docs` to a file of GTK bookmarks, with the URL made by Python's `Path.as_uri`.
- Right: `…/Ann%20L%C3%A9e/Docs Docs`. By NOTES.md, the path is offered as the real home's even in a URL.
- Got: `…/Ann Lée/Docs Docs`, in which the URL ends at `Ann`.

### Known gaps, for the owner to decide

README.md or NOTES.md names each of these. I tried them, and they can hurt.
- **Should a link's copy be private if its file is?** `.netrc` was a link to a 644 file in a 700 folder.
  `--backup` put the old password in a 644 `.netrc.orig`, in a home that anyone can read.
- **Should umask 077 keep a file from being restricted?** The program wrote a token to `.npmrc` and made
  it 600. The merge put that token in the 644 original, with no warning.
- **Should order or indentation go unlisted beside a changed setting?** In AWS's config, the session moved
  `endpoint_url` out from under `s3 =`, and changed `region`. Only `region` was listed or merged.
- **Should ` # 1` count as a comment?** `Name=Issue # 1` changed to `Name=Other` was merged as
  `Name=Other # 1`. Changed to `Name=Issue`, beside another change, it wasn't listed.
- **Should there be a warning for a variable that leads outside?** With GIT_CONFIG_GLOBAL set so, git
  changed the real file, and tryhome said `Nothing changed.`
- **Should a link that the program made keep the session?** It's listed without its target, and a finished
  review removes it. So what `systemctl --user enable` would do can be neither merged nor copied by hand.
- **Should adding one setting in two places be a conflict, by lines?** I put `set sw=8` first, and the
  session put `set sw=2` last. The merge has both, so mine silently loses.
- **Should a second `--backup` merge into a file be refused?** That's NOTES.md's open question. It also
  stops `merge s 1 --backup` followed by `merge s 2 --backup`, within one session. Nothing is lost.

## 2027-01-07, second review, of b7162c6

The code is the same as above, so those bugs stand. Tried, through the built program:
- Idle runs that sort, respell, copy or lock files, or go into the background, with a real change on top.
- Linked folders, a git repository inside the collection, originals that weren't seeded, files cut short,
  tryhome inside tryhome, and marks on odd names.
- On a terminal: Ctrl-Z, `&`, a shell as the program, and a program that's killed.
- ACLs, default ACLs, owners and extended attributes, which a merge all kept. Unreadable and read-only
  files, as root without its power to ignore modes.
- 20,000 files moved (13 s to merge), 40,000 to 60,000 changes in one YAML, TOML or XML file (5 s at most),
  and values nested 50,000 deep. None caused a panic.

Not tried: running as another user, and a real program with a window.

### Bugs, worst first

They're numbered on from those above. Each begins with
`tryhome run --seed . --session s --idle-args IDLE sh SCRIPT`, unless it names its own seeds. Both scripts
work in the throwaway home, and IDLE does nothing unless the bug says what the idle runs do.

**9. Removing a folder deletes the files behind a link in it.** `.app` holds `rc`, and `docs`, which is a
link to `../Documents`. That has `thesis.txt`. Seed just `.app`. The session runs `rm -r .app`. Then
`merge s --all`, or answer `a` in a review.
- Right: the link goes, or the removal is refused, and `Documents` stays as it is. The same `rm -r` in the
  real home would spare it, and NOTES.md says of a linked original that "removing it removes the link".
- Got: `.app/docs/thesis.txt: file removed` is a plain change, with no word of the link or of `Documents`.
  `Documents/thesis.txt` is deleted, with exit 0. A review then removes the session, and so the last copy.
- With `.config/nvim` linked to a git repository, `rm -r .config/nvim` likewise wiped that, history and all.

**10. In .ssh/config, a setting for one host is merged into another.** The file is `Compression yes⏎`. The
session appends `Host lab⏎StrictHostKeyChecking no⏎`, and I append `Host work⏎User ann⏎` to the original.
Nothing is indented. Then `merge s --all`.
- Right: the session's two lines are merged or refused together. We both added lines at the end.
- Got: `Host` is refused as a conflict, with exit 1, but the other line is merged under `Host work`.
  `ssh -G work` now says `stricthostkeychecking false`, which neither version did.
- Unlike bug 1, this file is compared by name, and nothing was removed. It needs no edit of mine either, if
  the original has `Host work` already and isn't seeded.

**11. By lines, `--all` removes a block but leaves its timestamp line.** `a.toml` is
`[[host]]⏎name = "a"⏎⏎[[host]]⏎name = "b"⏎seen = 1⏎`. The idle runs set `seen` to the time. The session
removes lines 3 to 6, which are all of `b`. Then `merge s --all`. I edit nothing.
- Right: host `b` goes whole, or the file is refused. Host `a` stays as it is.
- Got: removing line 6 is churn. It says `Merged 3 changes.`, with exit 0, and host `a` has gained `seen = 1`.
- In XML, the same leaves `<account name="a" seen="1">` without its `</account>`, so the file is broken.

**12. By lines, a setting that the program moves is merged beside its old value.** `p.js` is
`pref("b", 1);⏎pref("c", 1);⏎pref("a", 1);⏎`. The idle runs sort it. The session sorts it too, and sets `a`
to 2. Then `merge s --all`.
- Right: the file has one line for `a`, with 2.
- Got: adding the new line is a change, but removing the old one is churn. With exit 0, the file begins
  with `pref("a", 2);` and still ends with `pref("a", 1);`, so the old value is set last.

**13. A new variable is put above the one that it uses.** `.profile` is `export GOPATH=/go⏎`. Seed nothing.
The session runs `echo 'export GOBIN=$GOPATH/bin' >> .profile`, as an installer would. Then `merge s --all`.
- Right: the new line comes after GOPATH's, or it's a conflict. By README.md, order counts in such a file.
- Got: it's put first, with exit 0. A shell that reads the file has `GOBIN=/bin`.
- The same happens if `export GOPATH=/go⏎export EDITOR=vi⏎` is seeded, and I swap those two lines.

**14. The idle runs miss a program that goes into the background.** `rc` is `last=0`. The idle runs and the
session all run `(sleep 0.5; echo "last=$(date +%s%N)" > rc) &`, with `--idle-time 5s`.
- Right: `last` is churn, as it is without the `&`. The real session does wait for that process.
- Got: each idle run ends at once, with no warning. `last` is a plain change, and `--all` merges it.

**15. A space at the end of a value is lost.** `a.properties` is `prompt=$⏎`. The session writes
`prompt=> ⏎`. In that format, the space is part of the value.
- Right: the merged line has the space. By README.md, values are merged as the file spells them.
- Got: `prompt=>⏎`, with exit 0. A change from `>` to `> `, beside another change, isn't listed (rule 8).
- In a .vimrc of `set x=y` lines, the escaped space in `set showbreak=>\ ⏎` swallows the next line, as in
  bug 5.

**16. The review can't be answered after a program dies in raw mode.** On a terminal, the session changes
a setting, and then runs `stty raw -echo; kill -9 $$`, as if a full-screen program had crashed.
- Right: `y` and Enter merges it, `q` and Enter quits, and Ctrl-C ends the review.
- Got: the question appears, and then nothing echoes. Enter, Ctrl-C, Ctrl-D and Ctrl-Z do nothing. Only
  Ctrl-J ends an answer.

**17. Inside a list, `1.0` for `1` counts as overwriting.** `a.json` is `{"margins":[1,2]}`. The idle runs
write `[1.0,2.0]`, and the session writes `[1.0,3.0]`.
- Right: a change, as it is for a single number. By NOTES.md, `12.0` for `12` doesn't count as overwriting.
- Got: churn, as `the idle runs overwrite it`, so `--all` merges nothing. It's the same in TOML.

### Known gaps, for the owner to decide

Each follows from a rule in README.md or NOTES.md. I tried them, and they can hurt.
- **Should a folder that the program made private be so after a merge?** It ran `chmod 700 .app`, and wrote
  a token there. The merge put a 644 `.app/token` in the 755 original folder, with no warning.
- **Should a file's removal be merged when its new copy is churn?** Every run copied `.apprc` to `.app/rc`,
  and the session also removed `.apprc`. After `y` and Enter in a review, neither file nor the session was
  left. A move into `.local/state` is split the same way.
- **Should a new section always go last?** The session put an `[include]` at the top of `.gitconfig`, so my
  own `user.email` still won. The merge put it last, and git then gave the included address.
- **Should order be layout in an unindented .ssh/config?** Moving `ForwardAgent yes` from the top to under
  `Host work` was "only comments or layout", so `--all` left it on for every host.
- **Should the usual umask leave a secret file writable?** Under umask 022, the program made a 664 file 600.
  The merge said `Restricted n to mode 620.`, so the group can still write to it.
- **Should there be a warning for the throwaway path in a binary file?** A new SQLite database was merged
  with a path into the session's folder in it.
- **Should YAML that's cut short be refused, as JSON is?** `--all` merged `b: [1,` over `b: [1, 2]`.
