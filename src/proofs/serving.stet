// Why no other way of handing out the pieces serves more guests.
part of serving

// Every piece that this order accepts has been tried.
spec fn has_tried_all(order: Order, tallies: [Tally], tried: [Bool]) -> Bool {
  tried.size == tallies.size and every piece in 0..tallies.size {
    if order.accepts(tallies[piece]) { tried[piece] }
  }
}

// The piece is held by a guest who has nowhere else to go.
spec fn is_dead_end(
  orders: [Order],
  tallies: [Tally],
  plates: [Plate],
  tried: [Bool],
  piece: Int,
) -> Bool {
  plates.size == orders.size and any holder in 0..plates.size {
    holds(plates[holder], piece) and has_tried_all(orders[holder], tallies, tried)
  }
}

spec fn holds(plate: Plate, piece: Int) -> Bool { plate is some(held) and held == piece }

spec fn is_tried(plate: Plate, tried: [Bool]) -> Bool {
  plate is some(piece) and piece < tried.size and tried[piece]
}

// The guest now has an untried piece. Anyone else who moved went from one untried piece to another.
spec fn has_moved(before: [Plate], after: [Plate], tried: [Bool], guest: Int) -> Bool {
  after.size == before.size and every other in 0..after.size {
    if other == guest {
      is_untried(after[other], tried)
    } else {
      after[other] == before[other]
        or (is_untried(before[other], tried) and is_untried(after[other], tried))
    }
  }
}

spec fn is_untried(plate: Plate, tried: [Bool]) -> Bool {
  plate is not none and not is_tried(plate, tried)
}

// Returns the guest who is served by `plates` in place of one who is served by `other`: whoever
// holds their piece if it was tried, or else that same guest.
spec fn stand_in(plates: [Plate], tried: [Bool], other: [Plate], guest: Int) -> Int {
  if 0 <= guest < other.size and is_tried(other[guest], tried) {
    plates.find_where(plate => plate == other[guest]) else guest
  } else {
    guest
  }
}

spec fn served_guests(plates: [Plate]) -> [Int] {
  claim result.size == served(plates)
  claim every guest in result { 0 <= guest < plates.size and plates[guest] is not none }
  claim every guest in 0..plates.size {
    if plates[guest] is not none { result.has(guest) }
  }

  claim result.all_distinct(guest => guest)

  last = plates.last() else return []
  earlier = served_guests(plates[..plates.size - 1])
  if last is none { earlier } else { earlier + [plates.size - 1] }
}

// This is König's argument. When the search is stuck, each guest whom `other` serves has a
// different stand-in whom `plates` serves.
proof fn nothing_serves_more(
  orders: [Order],
  tallies: [Tally],
  plates: [Plate],
  tried: [Bool],
  other: [Plate],
) {
  require is_fair(orders, tallies, plates) and is_fair(orders, tallies, other)
  require tried.size == tallies.size
  require every piece in 0..tried.size {
    if tried[piece] { is_dead_end(orders, tallies, plates, tried, piece) }
  }

  require every guest in 0..plates.size {
    if plates[guest] is none { has_tried_all(orders[guest], tallies, tried) }
  }

  claim served(other) <= served(plates)

  prove every guest in 0..other.size {
    if is_untried(other[guest], tried) { is_untried(plates[guest], tried) }
  }

  prove every guest in 0..other.size {
    if is_tried(other[guest], tried) {
      0 <= stand_in(plates, tried, other, guest) < plates.size
        and plates[stand_in(plates, tried, other, guest)] == other[guest]
    }
  }

  pigeonhole(
    served_guests(other),
    guest => stand_in(plates, tried, other, guest),
    served_guests(plates),
  )
}
