import ./samples { across, upright }
import ./stars { Award }
import ./geometry

fn sample_progress(cleared_hints: [geometry.Cut] = [across]) -> Progress {
  won = Attempt {
    cuts: [across, upright],
    hints: [upright],
    cleared_hints,
    award: Award { stars: 2, hints_seen: 1 },
  }

  var progress = Progress.new()
  progress.record(9, SeedProgress { level: 1, attempts: Map() })
  progress.record(8, SeedProgress { level: 3, attempts: Map.of_pairs([(2, won)]) })
  progress
}

// Players have saves like these two, so they have to go on opening.
const save_without_cleared_hints =
  `{"last_seed":8,"seeds":[[9,{"level":1,"attempts":[]}],[8,{"level":3,"attempts":[[2,{`
    + `"cuts":[{"from":4,"to":12},{"from":0,"to":8}],"hints":[{"from":0,"to":8}],`
    + `"award":{"stars":2,"hints_seen":1}}]]}]]}`

const sample_save =
  `{"last_seed":8,"seeds":[[9,{"level":1,"attempts":[]}],[8,{"level":3,"attempts":[[2,{`
    + `"cuts":[{"from":4,"to":12},{"from":0,"to":8}],"hints":[{"from":0,"to":8}],`
    + `"cleared_hints":[{"from":4,"to":12}],"award":{"stars":2,"hints_seen":1}}]]}]]}`

expect Progress.decode(save_without_cleared_hints) == sample_progress(cleared_hints: [])
expect sample_progress().encode() == sample_save
expect Progress.decode(sample_save) == sample_progress()

test "any progress reads back" (progress: Progress) {
  expect Progress.decode(progress.encode()) == progress
}

test "a save that's cut short anywhere is damaged" {
  for size in 0..sample_save.size { expect Progress.decode(sample_save.bytes[..size]) is none }
}

test "a save that holds something the game wouldn't write is damaged" {
  expect Progress.decode(each("hello", "\n", "\{}", "[]", "null", "{sample_save}x")) is none

  (good, bad) = each(
    (`"stars":2`, `"stars":4`),
    (`"level":3`, `"level":0`),
    (`"to":12`, `"to":16`),
    (`"to":12`, `"to":4`),
    (`"award"`, `"awart"`),
    (`[9,`, `[8,`),
  )

  expect Progress.decode(sample_save.replace(good, bad)) is none
}

test "the seed is the one that's asked for, the last one, or one that the save doesn't have" {
  progress = sample_progress()
  expect progress.choose_seed(:numbered(-3), 5) == -3 and progress.choose_seed(:last, 5) == 8
  expect progress.choose_seed(:unused, 5) == 5 and progress.choose_seed(:unused, 8) == 10
  expect Progress.new().choose_seed(:last, 5) == 5
}

test "a seed opens at the level that's asked for, the one where it was left, or the first" {
  progress = sample_progress()
  expect progress.open(8, none) == progress.seeds[8]
  expect progress.open(8, 40) == SeedProgress { ..progress.seeds[8], level: 40 }
  expect progress.open(7, none) == SeedProgress { level: 1, attempts: Map() }
}
