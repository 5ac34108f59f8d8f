// All that's remembered between runs, and which pancake a run starts at.
import json { Json }
import ./game { Attempt }
import ./kitchen { Level }

// The level that the player is on, and each level that has cuts, hints or stars.
pub data SeedProgress { level: Level, attempts: Map<Level, Attempt> }

pub data Progress { last_seed: Int?, seeds: Map<Int, SeedProgress> }

pub Progress is Json { is_saved = true }

pub fn Progress.new() -> Progress { Progress { last_seed: none, seeds: Map() } }

pub fn Progress.encode(self) -> Text { json.encode(self) }

// Returns none if the save is damaged.
pub fn Progress.decode(saved: [u8]) -> Progress? {
  json.decode_saved<Progress>(saved) catch _ { none }
}

// What's written is never taken for a damaged save, and reads back the same.
claim every progress: Progress { Progress.decode(progress.encode()) == progress }

pub fn Progress.record(edit self, seed: Int, take latest: SeedProgress) {
  claim @last_seed == seed and @seeds.get(seed) == old latest
  claim every other: Int {
    other == seed or @seeds.get(other) == (old @seeds).get(other)
  }

  @last_seed = seed
  @seeds[seed] = latest
}

pub type SeedChoice = last | unused | numbered(Int)

// If there's no seed to go back to, this takes the first unused one from `random_seed` on.
pub fn Progress.choose_seed(self, choice: SeedChoice, random_seed: Int) -> Int {
  claim if choice is :unused { not @seeds.has(result) }

  if choice is :numbered(seed) { return seed }
  if choice is :last and @last_seed is some(seed) { return seed }

  var seed = random_seed
  while @seeds.has(seed) { seed += 1 }
  seed
}

// Returns a seed's progress, at this level or else the one where it was left.
pub fn Progress.open(self, seed: Int, level: Level?) -> SeedProgress {
  saved = @seeds.get(seed) else SeedProgress { level: 1, attempts: Map() }
  SeedProgress { ..saved, level: level else saved.level }
}
