import system { FakeDisk }
import ./progress { SeedProgress }

with Fs, Disk, FileInfo, FileControl = FakeDisk.new()

fn at_level(level: Int) -> Progress {
  Progress { last_seed: 8, seeds: Map.of_pairs([(8, SeedProgress { level, attempts: Map() })]) }
}

fn open_unlocked() -> SaveFile { SaveFile.open("save").0 }

fn load() -> Progress { SaveFile.open("save").1 }

// Opens the save, writes to it, and lets go of it.
fn make_save() {
  var save = open_unlocked()
  save.write(at_level(3))
}

test "a missing or empty save has no progress" {
  if each(true, false) { Fs.files["save"] = [] }
  expect load() == Progress.new()
}

test "a damaged save is left as it was" {
  make_save()
  good = io.read("save")
  damaged = if each(true, false) { copy "hello".bytes } else { copy good[..good.size / 2] }
  Fs.files["save"] = damaged
  expect SaveFile.open("save") fails :damaged
  expect io.read("save") == damaged
}

test "a save that can't be read isn't taken for a missing one" {
  make_save()
  good = io.read("save")
  Fs.read.answer_next(:failed(each(:denied, :other)))
  expect SaveFile.open("save") fails :unreadable(_)
  expect io.read("save") == good
}

test "a folder or a device isn't a save" {
  io.make_folders("folder")
  expect SaveFile.open("folder") fails :unreadable(io.Error { reason: :is_folder, .. })
  expect SaveFile.open("/dev/null") fails :unreadable(_)
  expect io.list_names(".") == ["folder"]
}

test "a save can't be created in a missing folder, or on a full disk" {
  expect SaveFile.open("nowhere/save") fails :not_created(_)
  Fs.free_bytes = 0
  expect SaveFile.open("save") fails :not_created(_)
  expect not io.exists("save")
}

test "a save that can't be locked isn't used" {
  make_save()
  Fs.denied = ["save.lock"]
  expect SaveFile.open("save") fails :not_locked(_)
}

test "a save is in use by any of its names, even after a write, until it's let go" {
  file_details.make_symlink("save", "link")
  file_details.make_symlink("link", "link-to-link")
  var (first, _, lock) = SaveFile.open("link")
  first.write(at_level(3))
  expect SaveFile.open("save") fails :in_use
  expect SaveFile.open("./link") fails :in_use
  expect SaveFile.open("link-to-link") fails :in_use
  expect SaveFile.open("other") succeeds

  _ = take lock
  expect load().last_seed == 8
}

test "a write that fails leaves the earlier save whole" {
  make_save()
  var save = open_unlocked()
  good = io.read("save")
  Fs.free_bytes = each(0, 10)
  expect save.write(at_level(4)) fails io.Error { reason: :full, .. }
  expect io.read("save") == good
}

test "a write that fails at any step isn't later taken for something else's change" {
  var save = open_unlocked()
  for level in [2, 3] {
    Fs.failing_changes = [each(0..8)]
    save.write(at_level(level)) catch _ {}
  }

  Fs.failing_changes = []
  save.write(at_level(4))
  expect Progress.decode(io.read("save")) == at_level(4)
}

test "a save that can't be read during play isn't written over" {
  var save = open_unlocked()
  io.save("save", "hello")
  Fs.read.answer_next(:failed(each(:denied, :other)))
  expect save.write(at_level(2)) fails _
  expect io.read_text("save") == "hello"
}

test "a folder or a device that takes the save's place counts as a change" {
  var save = open_unlocked()
  io.remove("save")
  if each(true, false) {
    io.make_folders("save")
  } else {
    file_details.make_symlink("/dev/null", "save")
  }

  expect not save.is_intact()
  expect save.write(at_level(2)) fails io.Error { reason: :changed, .. }
}
