// Why no other way of handing out the pieces serves more guests, or earlier ones.
part of serving

// Every piece that this order accepts has been tried.
spec fn has_tried_all(order: Order, tallies: [Tally], tried: [Bool]) -> Bool {
  tried.size == tallies.size and every piece in 0..tallies.size {
    if order.accepts(tallies[piece]) { tried[piece] }
  }
}

// The piece is held by a guest who has nowhere else to go.
spec fn is_dead_end(
  orders: [Order],
  tallies: [Tally],
  plates: [Plate],
  tried: [Bool],
  piece: Int,
) -> Bool {
  plates.size == orders.size and any holder in 0..plates.size {
    holds(plates[holder], piece) and has_tried_all(orders[holder], tallies, tried)
  }
}

spec fn holds(plate: Plate, piece: Int) -> Bool { plate is some(held) and held == piece }

spec fn is_tried(plate: Plate, tried: [Bool]) -> Bool {
  plate is some(piece) and piece < tried.size and tried[piece]
}

// The guest now has an untried piece. Anyone else who moved went from one untried piece to another.
spec fn has_moved(before: [Plate], after: [Plate], tried: [Bool], guest: Int) -> Bool {
  after.size == before.size and every other in 0..after.size {
    if other == guest {
      is_untried(after[other], tried)
    } else {
      after[other] == before[other]
        or (is_untried(before[other], tried) and is_untried(after[other], tried))
    }
  }
}

spec fn is_untried(plate: Plate, tried: [Bool]) -> Bool {
  plate is not none and not is_tried(plate, tried)
}

// Returns the guest who is served by `plates` in place of one who is served by `other`: whoever
// holds their piece if it was tried, or else that same guest.
spec fn stand_in(plates: [Plate], tried: [Bool], other: [Plate], guest: Int) -> Int {
  if 0 <= guest < other.size and is_tried(other[guest], tried) {
    plates.find_where(plate => plate == other[guest]) else guest
  } else {
    guest
  }
}

spec fn served_guests(plates: [Plate]) -> [Int] {
  claim result.size == served(plates)
  claim every guest in result { 0 <= guest < plates.size and plates[guest] is not none }
  claim every guest in 0..plates.size {
    if plates[guest] is not none { result.has(guest) }
  }

  claim result.all_distinct(guest => guest)

  last = plates.last() else return []
  earlier = served_guests(plates[..plates.size - 1])
  if last is none { earlier } else { earlier + [plates.size - 1] }
}

// This is König's argument. When the search is stuck for the first `count` guests, each of them
// whom `other` serves has a different stand-in whom `plates` serves.
proof fn nothing_serves_more(
  orders: [Order],
  tallies: [Tally],
  plates: [Plate],
  tried: [Bool],
  other: [Plate],
  count: Int,
) {
  require is_fair(orders, tallies, plates) and is_fair(orders, tallies, other)
  require tried.size == tallies.size and 0 <= count <= orders.size
  require every piece in 0..tried.size {
    if tried[piece] { is_dead_end(orders, tallies, plates, tried, piece) }
  }

  require every guest in 0..count {
    if plates[guest] is none { has_tried_all(orders[guest], tallies, tried) }
  }

  claim served(other[..count]) <= served(plates)

  // A guest who could have an untried piece already has one, and stands in for themselves.
  prove every guest in 0..count {
    if is_untried(other[guest], tried) { is_untried(plates[guest], tried) }
  }

  // Every tried piece has a holder, who stands in for the guest who has it in `other`.
  prove every guest in 0..other.size {
    if is_tried(other[guest], tried) {
      0 <= stand_in(plates, tried, other, guest) < plates.size
        and plates[stand_in(plates, tried, other, guest)] == other[guest]
    }
  }

  pigeonhole(
    served_guests(other[..count]),
    guest => stand_in(plates, tried, other, guest),
    served_guests(plates),
  )
}

// No other way serves more of the first guests, unless it serves more of them than `plates` serves
// in all.
spec fn is_earliest_so_far(orders: [Order], tallies: [Tally], plates: [Plate]) -> Bool {
  every other: List<Plate> {
    every count in 0..=orders.size {
      if plates.size == orders.size and is_fair(orders, tallies, other) {
        min(served(other[..count]), served(plates)) <= served(plates[..count])
      }
    }
  }
}

// The guests before this one are served as well as they can be.
spec fn is_best_before(orders: [Order], tallies: [Tally], plates: [Plate], guest: Int) -> Bool {
  every other: List<Plate> {
    every count in 0..=guest {
      if guest <= plates.size == orders.size and is_fair(orders, tallies, other) {
        served(other[..count]) <= served(plates[..count])
      }
    }
  }
}

proof fn is_stuck_before(
  orders: [Order],
  tallies: [Tally],
  plates: [Plate],
  tried: [Bool],
  guest: Int,
) {
  require is_fair(orders, tallies, plates) and is_earliest_so_far(orders, tallies, plates)
  require tried.size == tallies.size and 0 <= guest <= orders.size
  require every piece in 0..tried.size {
    if tried[piece] { is_dead_end(orders, tallies, plates, tried, piece) }
  }

  require every done in 0..guest {
    if plates[done] is none { has_tried_all(orders[done], tallies, tried) }
  }

  claim is_best_before(orders, tallies, plates, guest)

  prove every other: List<Plate> {
    every count in 0..=guest {
      if is_fair(orders, tallies, other) { served(other[..count]) <= served(plates) }
    }
  } by {
    nothing_serves_more(orders, tallies, plates, tried, other, count)
  }
}

proof fn first_guest_stays_earliest(
  orders: [Order],
  tallies: [Tally],
  before: [Plate],
  after: [Plate],
  tried: [Bool],
  guest: Int,
) {
  require 0 <= guest < before.size == orders.size and before[guest] is none
  require is_earliest_so_far(orders, tallies, before)
  require is_best_before(orders, tallies, before, guest)
  require has_moved(before, after, tried, guest)

  claim is_earliest_so_far(orders, tallies, after)

  prove every count in 0..=orders.size {
    served(after[..count]) == served(before[..count]) + Int(guest < count)
  }
}
