import system { FakeDisk }

with Fs, Disk, FileInfo, FileControl = FakeDisk.new()

fn at_level(level: Int) -> SeedProgress { SeedProgress { level, attempts: Map() } }

// Opens the save, writes to it, and lets go of it.
fn visit(seed: Int, level: Int) { SaveFile.open("save").write(seed, at_level(level)) }

test "a missing or empty save has no progress" {
  if each(true, false) { Fs.files["save"] = [] }
  expect SaveFile.open("save").found == Progress.new()
}

test "a write keeps the other seeds" {
  visit(8, 3)
  visit(9, 1)
  visit(9, 2)
  save_file = SaveFile.open("save")
  found = save_file.found
  expect found.last_seed == 9 and found.seeds == Map.of_pairs([(8, at_level(3)), (9, at_level(2))])
}

test "a damaged save is left as it was" {
  visit(8, 3)
  good = io.read("save")
  damaged = if each(true, false) { copy "hello".bytes } else { copy good[..good.size / 2] }
  Fs.files["save"] = damaged
  expect SaveFile.open("save") fails :damaged
  expect io.read("save") == damaged
}

test "a save that can't be read isn't taken for a missing one" {
  visit(8, 3)
  good = io.read("save")
  Fs.read.answer_next(:failed(each(:denied, :other)))
  expect SaveFile.open("save") fails :unreadable(_)
  expect io.read("save") == good
}

test "a folder or a device isn't a save" {
  io.make_folders("folder")
  expect SaveFile.open("folder") fails :unreadable(io.Error { reason: :is_folder, .. })
  expect SaveFile.open("/dev/null") fails :unreadable(_)
  expect io.list_names(".") == ["folder"]
}

test "a save can't be created in a missing folder, or on a full disk" {
  expect SaveFile.open("nowhere/save") fails :not_created(_)
  Fs.free_bytes = 0
  expect SaveFile.open("save") fails :not_created(_)
  expect not io.exists("save")
}

test "a save that can't be locked isn't used" {
  visit(8, 3)
  Fs.denied = ["save.lock"]
  expect SaveFile.open("save") fails :not_locked(_)
}

test "a save is in use by any of its names, even after a write, until it's let go" {
  file_details.make_symlink("save", "link")
  file_details.make_symlink("link", "link-to-link")
  first = SaveFile.open("link")
  first.write(8, at_level(3))
  expect SaveFile.open("save") fails :in_use
  expect SaveFile.open("./link") fails :in_use
  expect SaveFile.open("link-to-link") fails :in_use
  expect SaveFile.open("other") succeeds

  _ = take first
  expect SaveFile.open("save").found.last_seed == 8
}

test "a write that fails leaves the earlier save whole" {
  visit(8, 3)
  (save, good) = (SaveFile.open("save"), io.read("save"))
  Fs.free_bytes = each(0, 10)
  expect save.write(8, at_level(4)) fails io.Error { reason: :full, .. }
  expect io.read("save") == good
}
