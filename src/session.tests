import system { FakeDisk }

fn disk_with_originals() -> FakeDisk {
  var disk = FakeDisk.new()
  for name in [".rc", ".other", ".config/tool/a", ".config/tool/deep/b", ".git/HEAD"] {
    disk.files["/mine/{name}"] = copy name.bytes
  }

  disk
}

with Fs, Disk, FileInfo, FileControl = disk_with_originals()

fn seeded_session(chosen: [Text]) -> Session {
  originals = Collection.open("/mine")
  seeds = originals.seeds(chosen)
  session = Session.create("/trial", originals, "/mine", [])
  session.seed(originals, seeds)
  session.make_home(seeds)
  session
}

fn files_in_home() -> List<Text> {
  io
    .walk("/trial/home", _ => true)
    .filter(entry => entry.stat.kind is not :folder)
    .map(entry => entry.name)
}

test "the home has only what was chosen, however it's spelled" {
  _ = seeded_session(["./.config/tool/", "/mine/.rc", ".config/tool/a"])
  expect files_in_home() == [".config/tool/a", ".config/tool/deep/b", ".rc"]
  expect io.read_text("/trial/home/.rc") == ".rc"
}

test "the whole collection comes without its history" {
  _ = seeded_session(["."])
  expect files_in_home() == [".config/tool/a", ".config/tool/deep/b", ".other", ".rc"]
}

test "a link is seeded as a copy, and a circle is left out" {
  file_details.make_symlink("/mine/.rc", "/mine/.config/tool/link")
  file_details.make_symlink("/mine/.config/tool", "/mine/.config/tool/deep/circle")
  _ = seeded_session([".config/tool"])
  expect files_in_home() == [".config/tool/a", ".config/tool/deep/b", ".config/tool/link"]

  io.save("/trial/home/.config/tool/link", "scribble")
  expect io.read_text("/mine/.rc") == ".rc"
}

test "a choice has to exist, inside the collection" {
  expect Collection.open("/mine").seeds([each("../x", "/etc/passwd", ".typo")]) fails _
}

test "a session is opened by one command at a time, until it's discarded" {
  session = seeded_session([".rc"])
  expect Session.open("/trial") fails _
  session.discard()
  expect not io.exists("/trial")
}

test "no other folder passes for a session" { expect Session.open("/mine") fails _ }

test "a folder that the program made read-only is discarded too" {
  session = seeded_session([".config"])
  file_details.chmod("/trial/home/.config/tool", 0o500)
  session.discard()
  expect not io.exists("/trial")
}

test "a session that an earlier version made still opens" {
  io.make_folders("/old")
  io.save(
    "/old/tryhome-session.json",
    `{"collection":"/mine","real_home":"/mine","throwaway_home":"/old/home"}`,
  )
  expect Session.open("/old").record.state_folders.is_empty()
}
