// What the guests ask for.
import ./pieces { Kind, Tally }

// What a guest wants of one kind of topping.
pub type Wish = exactly(Size) | at_least(Size) | any_amount

pub fn Wish.allows(self, count: Size) -> Bool {
  match self {
    :exactly(wanted) => count == wanted
    :at_least(fewest) => count >= fewest
    :any_amount => true
  }
}

// Every guest wants some topping. So it never matters whether a sliver too thin to see is a piece.
pub data Order { berries: Wish = :any_amount, nuts: Wish = :any_amount, butter: Wish = :any_amount }
  where not (berries.allows(0) and nuts.allows(0) and butter.allows(0))

pub fn Order.wish(self, kind: Kind) -> Wish {
  match kind {
    :berry => @berries
    :nut => @nuts
    :butter => @butter
  }
}

pub fn Order.accepts(self, tally: Tally) -> Bool {
  // Nobody gets the wrong number, too few or a bare piece.
  claim every kind: Kind {
    if result and @wish(kind) is :exactly(wanted) { tally.count(kind) == wanted }
  }

  claim every kind: Kind {
    if result and @wish(kind) is :at_least(fewest) { tally.count(kind) >= fewest }
  }

  claim if result { tally.berries + tally.nuts + tally.butter > 0 }

  // Nobody turns a piece down without a reason.
  claim result or any kind: Kind {
    (@wish(kind) is :exactly(wanted) and tally.count(kind) != wanted)
      or (@wish(kind) is :at_least(fewest) and tally.count(kind) < fewest)
  }

  @berries.allows(tally.berries) and @nuts.allows(tally.nuts) and @butter.allows(tally.butter)
}

// Returns the wish as a guest would say it, or none if they wouldn't mention it.
pub fn Wish.in_words(self, kind: Kind) -> Text? {
  // The words name the number that the guest goes by, with a plus if more will do.
  claim (result is none) == (self is :any_amount)
  claim if result is some(words) and self is :at_least(fewest) {
    words.bytes == signed_decimal(fewest) + "+ ".bytes + kind.several.bytes
  }

  claim if result is some(words) and self is :exactly(wanted) {
    words.bytes
      == (if wanted == 0 { "no".bytes } else { decimal_with_commas(wanted) })
        + " ".bytes
        + (if wanted == 1 { kind.one } else { kind.several }).bytes
  }

  match self {
    :exactly(0) => "no {kind.several}"
    :exactly(wanted) => wanted.with_noun(kind.one, kind.several)
    :at_least(fewest) => "{fewest}+ {kind.several}"
    :any_amount => none
  }
}
