// Where the player is pointing on the rim.
import ./geometry { Cut, Notch, notch_count }

pub data Knife {
  at: Notch = 0,
  // The first end of a cut, once it has been picked.
  start: Notch? = none,
}

// Returns the cut that the knife is lined up for, if any.
pub fn Knife.aim(self) -> Cut? {
  if @start is some(start) and start != @at { Cut.between(start, @at) } else { none }
}

// Moves clockwise around the rim, or the other way if `steps` is negative.
pub fn Knife.turn(edit self, steps: Int) { @at = (@at + steps).floor_mod(notch_count) }

// Picks one end of a cut, and returns the cut if it's the second. Picking the first again cancels.
pub fn Knife.pick(edit self, notch: Notch) -> Cut? {
  earlier = @start
  self = Knife { at: notch, start: if earlier is none { notch } else { none } }
  if earlier is some(start) and start != notch { Cut.between(start, notch) } else { none }
}

pub fn Knife.cancel(edit self) { @start = none }

pub fn notch_letter(notch: Notch) -> Char { Char(u8('A' + notch)) }

pub fn cut_name(cut: Cut) -> Text { "{notch_letter(cut.from)}-{notch_letter(cut.to)}" }
