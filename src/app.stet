// The state of the interface, and what the player can do to it.
import ./game { Attempt, Game, Refusal }
import ./geometry { Cut, Notch }
import ./kitchen { Level, cook }
import ./knife { Knife }
import ./progress { SeedProgress }

// What came of the last key, if that needs saying.
pub type Notice = refused(Cut, Refusal) | lifted(Cut) | hinted(Cut) | no_more_hints | started_over

// What's open. The help covers the pancake, and the list of levels takes its place.
pub type Screen = pancake | help | levels(marked: Level)

pub data App {
  seed: Int,
  level: Level,
  game: Game,
  // This seed's other levels that have cuts, hints or stars.
  other_levels: Map<Level, Attempt> = Map(),
  knife: Knife = Knife {},
  notice: Notice? = none,
  screen: Screen = :pancake,
}

pub fn App.new(seed: Int, level: Level) -> App {
  App { seed, level, game: Game.new(cook(seed, level)) }
}

// Every level is checked against its pancake now, so that the list doesn't go by a cut that's
// dropped.
pub fn App.resume(seed: Int, saved: SeedProgress) -> App {
  var other_levels = Map<Level, Attempt>()
  for level, attempt in saved.attempts {
    if level == saved.level { continue }
    allowed = Game.resume(cook(seed, level), attempt).attempt()
    if not allowed.is_blank() { other_levels[level] = allowed }
  }

  game = Game.resume(cook(seed, saved.level), saved.attempts.get(saved.level) else Attempt {})
  App { seed, level: saved.level, game, other_levels }
}

pub fn App.progress(self) -> SeedProgress { SeedProgress { level: @level, attempts: @attempts() } }

spec fn App.has_level_once(self) -> Bool { not @other_levels.has(@level) }

spec fn App.attempt_at(self, level: Level) -> Attempt {
  if level == @level { @game.attempt() } else { @other_levels.get(level) else Attempt {} }
}

// Returns every level of this seed that has cuts, hints or stars.
pub fn App.attempts(self) -> Map<Level, Attempt> {
  claim if @has_level_once() {
    every level: Level { (result.get(level) else Attempt {}) == @attempt_at(level) }
  }

  var attempts = @other_levels
  current = @game.attempt()
  if not current.is_blank() { attempts[@level] = current }
  attempts
}

// Opens a level as it was left.
pub fn App.go_to(edit self, level: Level) {
  claim @seed == old @seed and @level == level and @has_level_once()
  claim if (old self).has_level_once() {
    @game == Game.resume(cook(@seed, level), (old self).attempt_at(level)) and every other: Level {
      other == level or @attempt_at(other) == (old self).attempt_at(other)
    }
  }

  var other_levels = @attempts()
  attempt = other_levels.swap_remove(level) else Attempt {}
  self = App { seed: @seed, level, game: Game.resume(cook(@seed, level), attempt), other_levels }
}

// Goes to the level that many steps away, if there is one.
pub fn App.change_level(edit self, steps: Int) {
  number = @level.checked_add(steps) else return
  level = Level.of(number) else return
  @go_to(level)
}

// The levels up to this one are listed even if they're new.
const last_level_always_listed = 7

pub fn App.listed_levels(self) -> List<Level> {
  var levels = Set.of(@other_levels.keys())
  levels.add(@level)
  for level in 1..=last_level_always_listed { levels.add(level) }
  levels.keys().sorted()
}

// Moves the mark that many rows down the list of levels, if there's such a row.
pub fn App.move_mark(edit self, steps: Int) {
  :levels(marked) = @screen else return
  levels = @listed_levels()
  row = levels.find(marked) else panic("the marked level isn't listed")
  if levels.get(row + steps) is some(level) { @screen = :levels(level) }
}

// Returns the cut to preview. One that was just refused stays in sight for as long as its notice,
// so that the player can see what was in its way.
pub fn App.aim(self) -> Cut? {
  if @notice is :refused(cut, _) { cut } else { @knife.aim() }
}

// Moves on from a pancake that's solved, or else picks the notch under the knife.
pub fn App.confirm(edit self) {
  if @game.is_won() and @knife.start is none { @change_level(1) } else { @pick(@knife.at) }
}

pub fn App.turn_knife(edit self, steps: Int) {
  @notice = none
  @knife.turn(steps)
}

pub fn App.cancel(edit self) {
  @notice = none
  @knife.cancel()
}

spec fn cuts_after_picking(game: Game, cut: Cut) -> [Cut] {
  if game.cuts.has(cut) { return game.cuts.filter(other => other != cut) }
  is_clear = every topping in game.puzzle.toppings { not cut.touches(topping.center) }
  if is_clear and game.cuts.size < game.puzzle.hidden_cuts.size {
    game.cuts + [cut]
  } else {
    game.cuts
  }
}

// The second notch of a pair lays that cut, or lifts it if it's already there.
pub fn App.pick(edit self, notch: Notch) {
  claim @game.puzzle == old @game.puzzle and @game.visible_hints == old @game.visible_hints
  claim @knife.start == if old @knife.start is none { some(notch) } else { none }
  claim if old @knife.start is some(start) and start != notch {
    @game.cuts == cuts_after_picking(old @game, Cut.between(start, notch))
  } else {
    @game.cuts == old @game.cuts
  }

  claim @notice is not some(:refused(_, :already_laid))

  @notice = none
  cut = @knife.pick(notch) else return
  if @game.cuts.has(cut) { return @lift(cut) }

  @game.lay(cut) catch refusal { @notice = :refused(cut, refusal) }
}

// Takes back a cut that's half picked, or else the last one that was laid.
pub fn App.undo(edit self) {
  claim if old @knife.start is none and (old @game.cuts).last() is some(last) {
    @game.cuts + [last] == old @game.cuts
  } else {
    @game.cuts == old @game.cuts
  }

  was_aiming = @knife.start is not none
  @cancel()
  if not was_aiming and @game.cuts.last() is some(cut) { @lift(cut) }
}

pub fn App.ask_for_hint(edit self) {
  claim (old @game.visible_hints).is_prefix_of(@game.visible_hints)
  claim @game.visible_hints.size
    == (old @game.visible_hints).size
      + Int(any cut in @game.puzzle.hidden_cuts { not (old @game.visible_hints).has(cut) })
  claim @game.cuts == old @game.cuts and @game.puzzle == old @game.puzzle

  @knife.cancel()
  @notice = if @game.reveal_hint() is some(hint) { :hinted(hint) } else { :no_more_hints }
}

pub fn App.start_over(edit self) {
  claim @game.cuts == [] and @game.visible_hints == [] and @knife.start is none and @aim() is none
  claim @seed == old @seed and @level == old @level and @game.puzzle == old @game.puzzle
  claim identical(@other_levels, old @other_levels)

  // It's no way to better stars.
  claim if old @game.award is not none { @game.award == old @game.award }
  claim every cut: Cut { @game.has_seen_hint(cut) == (old @game).has_seen_hint(cut) }

  @game.start_over()
  @knife.cancel()
  @notice = :started_over
}

fn App.lift(edit self, cut: Cut) {
  @game.lift(cut)

  // Lifting a cut can win too, and that's the bigger news.
  if not @game.is_won() { @notice = :lifted(cut) }
}
