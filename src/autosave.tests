import system { FakeDisk }

with Fs, Disk, FileInfo, FileControl = FakeDisk.new()

fn at_level(level: Int) -> SeedProgress { SeedProgress { level, attempts: Map() } }

// Opens the save, records a visit to this level, and lets go of it.
fn visit(seed: Int, level: Int) {
  (file, loaded, _lock) = SaveFile.open("save")
  var autosave = Autosave.new(file, loaded, seed)
  autosave.catch_up(App.new(seed, level))
  expect autosave.failure is none
}

test "saving one seed keeps the other seeds" {
  visit(8, 3)
  visit(9, 1)
  visit(9, 2)
  (_, found, _) = SaveFile.open("save")
  expect found.last_seed == 9 and found.seeds == Map.of_pairs([(8, at_level(3)), (9, at_level(2))])
}

test "going back to an earlier seed is saved, even with no move made" {
  for seed in [8, 9, 8] { visit(seed, 3) }
  (_, found, _) = SaveFile.open("save")
  expect found.last_seed == 8
}
