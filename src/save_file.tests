import system { FakeDisk }

with Fs, Disk, FileInfo, FileControl = FakeDisk.new()

fn at_level(level: Int) -> SeedProgress { SeedProgress { level, attempts: Map() } }

fn open_unlocked() -> SaveFile { SaveFile.open("save").0 }

// Opens the save, writes to it, and lets go of it.
fn visit(seed: Int, level: Int) {
  var save = open_unlocked()
  save.write(seed, at_level(level))
}

test "a missing or empty save has no progress" {
  if each(true, false) { Fs.files["save"] = [] }
  expect open_unlocked().found.value == Progress.new()
}

test "a write keeps the other seeds" {
  visit(8, 3)
  visit(9, 1)
  visit(9, 2)
  found = open_unlocked().found
  expect found.last_seed == 9 and found.seeds == Map.of_pairs([(8, at_level(3)), (9, at_level(2))])
}

test "a damaged save is left as it was" {
  visit(8, 3)
  good = io.read("save")
  damaged = if each(true, false) { copy "hello".bytes } else { copy good[..good.size / 2] }
  Fs.files["save"] = damaged
  expect SaveFile.open("save") fails :damaged
  expect io.read("save") == damaged
}

test "a save that can't be read isn't taken for a missing one" {
  visit(8, 3)
  good = io.read("save")
  Fs.read.answer_next(:failed(each(:denied, :other)))
  expect SaveFile.open("save") fails :unreadable(_)
  expect io.read("save") == good
}

test "a folder or a device isn't a save" {
  io.make_folders("folder")
  expect SaveFile.open("folder") fails :unreadable(io.Error { reason: :is_folder, .. })
  expect SaveFile.open("/dev/null") fails :unreadable(_)
  expect io.list_names(".") == ["folder"]
}

test "a save can't be created in a missing folder, or on a full disk" {
  expect SaveFile.open("nowhere/save") fails :not_created(_)
  Fs.free_bytes = 0
  expect SaveFile.open("save") fails :not_created(_)
  expect not io.exists("save")
}

test "a save that can't be locked isn't used" {
  visit(8, 3)
  Fs.denied = ["save.lock"]
  expect SaveFile.open("save") fails :not_locked(_)
}

test "a save is in use by any of its names, even after a write, until it's let go" {
  file_details.make_symlink("save", "link")
  file_details.make_symlink("link", "link-to-link")
  var (first, lock) = SaveFile.open("link")
  first.write(8, at_level(3))
  expect SaveFile.open("save") fails :in_use
  expect SaveFile.open("./link") fails :in_use
  expect SaveFile.open("link-to-link") fails :in_use
  expect SaveFile.open("other") succeeds

  _ = take lock
  expect open_unlocked().found.last_seed == 8
}

test "a write that fails leaves the earlier save whole" {
  visit(8, 3)
  var save = open_unlocked()
  good = io.read("save")
  Fs.free_bytes = each(0, 10)
  expect save.write(8, at_level(4)) fails io.Error { reason: :full, .. }
  expect io.read("save") == good
}

test "a write that fails at any step isn't later taken for something else's change" {
  var save = open_unlocked()
  for level in [2, 3] {
    Fs.failing_changes = [each(0..8)]
    save.write(8, at_level(level)) catch _ {}
  }

  Fs.failing_changes = []
  save.write(8, at_level(4))
  expect Progress.decode(io.read("save"))?.seeds == Map.of_pairs([(8, at_level(4))])
}

test "a save that can't be read during play isn't written over" {
  var save = open_unlocked()
  io.save("save", "hello")
  Fs.read.answer_next(:failed(each(:denied, :other)))
  expect save.write(8, at_level(2)) fails _
  expect io.read_text("save") == "hello"
}

test "a folder or a device that takes the save's place counts as a change" {
  var save = open_unlocked()
  io.remove("save")
  if each(true, false) {
    io.make_folders("save")
  } else {
    file_details.make_symlink("/dev/null", "save")
  }

  expect not save.is_intact()
  expect save.write(8, at_level(2)) fails io.Error { reason: :changed, .. }
}
