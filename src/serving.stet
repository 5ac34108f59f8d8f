// Hands out pieces so that as many guests as possible get what they ordered.
//
// This is Kuhn's algorithm for a maximum bipartite matching: a guest may take a piece from someone
// who can move to another. Guests and pieces are known by their positions in the lists.
part proofs/serving

import ./orders { Order }
import ./pieces { Tally }

// A guest's plate holds a piece or nothing.
pub type Plate = Size?

// Every guest who is served gets what they ordered, and no piece is on two plates.
pub spec fn is_fair(orders: [Order], tallies: [Tally], plates: [Plate]) -> Bool {
  plates.size == orders.size
    and every guest in 0..plates.size {
      if plates[guest] is some(piece) {
        piece < tallies.size and orders[guest].accepts(tallies[piece])
      }
    }
    and every a in 0..plates.size {
      every b in 0..plates.size { a == b or plates[a] is none or plates[a] != plates[b] }
    }
}

pub spec fn served(plates: [Plate]) -> Int { plates.count(plate => plate is not none) }

// However far down the list you count, no other way serves more of the guests up to there. So
// nobody goes without for the sake of someone later.
pub spec fn favors_earlier(orders: [Order], tallies: [Tally], plates: [Plate]) -> Bool {
  every other: List<Plate> {
    every count in 0..=orders.size {
      if plates.size == orders.size and is_fair(orders, tallies, other) {
        served(other[..count]) <= served(plates[..count])
      }
    }
  }
}

// Returns each guest's plate.
pub fn serve(orders: [Order], tallies: [Tally]) -> List<Plate> {
  claim terminates
  claim is_fair(orders, tallies, result)
  claim every other: List<Plate> {
    if is_fair(orders, tallies, other) { served(other) <= served(result) }
  }

  claim favors_earlier(orders, tallies, result)

  var plates = List<Plate>.filled(orders.size, none)
  loop {
    decreases orders.size - served(plates)

    if not serve_one_more(orders, tallies, edit plates) { return plates }
  }
}

// Serves the first waiting guest who can be served, or returns false if there's none.
fn serve_one_more(orders: [Order], tallies: [Tally], edit plates: List<Plate>) -> Bool {
  proved require is_fair(orders, tallies, plates) and is_earliest_so_far(orders, tallies, plates)

  claim is_fair(orders, tallies, plates) and is_earliest_so_far(orders, tallies, plates)
  claim result or favors_earlier(orders, tallies, plates)
  claim if result { served(plates) > served(old plates) }
  claim every other: List<Plate> {
    if not result and is_fair(orders, tallies, other) { served(other) <= served(plates) }
  }

  // A piece that couldn't be freed for one guest can't be freed for the next, so they share this.
  var tried = List.filled(tallies.size, false)
  for guest in 0..orders.size {
    invariant plates == old plates and tried.size == tallies.size

    // Each piece that has been tried is held by a guest who has nowhere else to go.
    invariant every piece in 0..tried.size {
      if tried[piece] { is_dead_end(orders, tallies, plates, tried, piece) }
    }

    // Each guest who is still waiting has tried every piece that would suit them.
    invariant every done in 0..guest {
      if plates[done] is none { has_tried_all(orders[done], tallies, tried) }
    }

    proof is_stuck_before(orders, tallies, plates, tried, guest)
    spec stuck = tried
    if plates[guest] is none and find_piece(orders, tallies, guest, edit plates, edit tried) {
      proof first_guest_stays_earliest(orders, tallies, old plates, plates, stuck, guest)
      return true
    }
  }

  prove every other: List<Plate> {
    if is_fair(orders, tallies, other) { served(other) <= served(plates) }
  } by {
    nothing_serves_more(orders, tallies, plates, tried, other, orders.size)
  }

  false
}

// Moves the guest to a piece that hasn't been tried, if need be by moving its holder on in turn.
fn find_piece(
  orders: [Order],
  tallies: [Tally],
  guest: Size,
  edit plates: List<Plate>,
  edit tried: List<Bool>,
) -> Bool {
  proved require is_fair(orders, tallies, plates) and guest < orders.size
  proved require tried.size == tallies.size
  proved require if plates[guest] is some(held) { tried[held] }
  decreases tried.count(was_tried => not was_tried)

  claim terminates
  claim is_fair(orders, tallies, plates)
  claim tried.size == tallies.size and every piece in 0..tried.size {
    if (old tried)[piece] { tried[piece] }
  }

  claim if result { has_moved(old plates, plates, old tried, guest) }
  claim if not result {
    plates == old plates and has_tried_all(orders[guest], tallies, tried)
  }

  claim if not result {
    every piece in 0..tried.size {
      if tried[piece] and not (old tried)[piece] {
        is_dead_end(orders, tallies, plates, tried, piece)
      }
    }
  }

  for piece, tally in tallies {
    invariant plates == old plates and tried.size == tallies.size
    invariant every other in 0..tried.size {
      if (old tried)[other] { tried[other] }
    }

    if tried[piece] or not orders[guest].accepts(tally) { continue }
    tried[piece] = true
    if plates.find(some(piece)) is some(holder)
        and not find_piece(orders, tallies, holder, edit plates, edit tried) {
      continue
    }

    plates[guest] = piece
    return true
  }

  false
}
