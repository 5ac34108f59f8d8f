// What a pancake's first win earns.
import ./geometry { Cut }
import ./pieces { max_cuts }

const most_stars = 3

pub type Stars = Int where 1 <= it <= most_stars
pub type HintCount = Int where 0 <= it <= max_cuts

pub data Award { stars: Stars, hints_seen: HintCount }

pub spec fn is_earned(award: Award, hints: [Cut], hidden_cuts: [Cut]) -> Bool {
  award.hints_seen == hints.size
    and (award.stars == 3) == (hints.size == 0)
    and (award.stars == 1) == every cut in hidden_cuts { hints.has(cut) }
}

pub fn Award.for_hints(hints: [Cut], hidden_cuts: [Cut]) -> Award {
  require hints.size <= max_cuts

  claim if hidden_cuts.size > 0 { is_earned(result, hints, hidden_cuts) }

  has_seen_all = hidden_cuts.all(cut => hints.has(cut))
  stars = if hints.is_empty() { 3 } else if has_seen_all { 1 } else { 2 }
  Award { stars, hints_seen: hints.size }
}

// The stars that were missed are hollow, so this needs no color.
pub fn Award.symbols(self) -> Text { "★".repeat(@stars) + "☆".repeat(most_stars - @stars) }
