// The list of orders, and that it agrees with the picture on who has which piece.
import ./app { App }
import ./geometry { Cut, Point, middle }
import ./screens {
  Cell, cells_of, distance, distance_to_cut, large_screen, order_columns, pancake_on, sides,
  small_screen,
}
import ./sessions { frame_after, sample_app, screen_after, type_keys }

// A guest's two rows in the list.
data Listing { title: List<Cell>, order: Text }

fn text_of(cells: [Cell]) -> Text { cells.map(cell => "{cell.symbol}").join("") }

// Returns the part of each row that's in the list's columns.
fn order_rows(frame: tui.Frame) -> List<List<Cell>> {
  cells = cells_of(frame).filter(cell => cell.column >= frame.columns - order_columns)
  List.filled_by(frame.rows, row => cells.filter(cell => cell.row == row))
}

fn listings_on(frame: tui.Frame) -> List<Listing> {
  rows = order_rows(frame)
  var listings = List<Listing>()
  for row in 1..frame.rows - 2 {
    if text_of(rows[row]).starts_with(" {listings.size + 1} ") {
      listings.push(Listing { title: rows[row], order: text_of(rows[row + 1]).trim() })
    }
  }

  listings
}

// Reads an order such as "2+ berries, no nuts" as README.md explains it.
fn words_allow(order: Str, tally: Tally) -> Bool {
  order.split(',').all(wish => {
    [amount, noun] = wish.words().list() else panic("can't read {wish}")
    count = match noun {
      "berry" | "berries" => tally.berries
      "nut" | "nuts" => tally.nuts
      "butter" => tally.butter
      else => panic("{noun} isn't a topping")
    }

    number = if amount == "no" {
      0
    } else {
      amount.trim_suffix("+").to_int() else panic("can't read {amount}")
    }

    if amount.ends_with("+") { count >= number } else { count == number }
  })
}

fn count_symbols(cells: [Cell]) -> Tally {
  Tally {
    berries: cells.count(cell => cell.symbol == '●'),
    nuts: cells.count(cell => cell.symbol == '▲'),
    butter: cells.count(cell => cell.symbol == '■'),
  }
}

// The cell is well away from the rim, the cuts and the toppings.
fn has_room(game: Game, point: Point) -> Bool {
  distance(point, middle) < 600.0
    and game.cuts.all(cut => distance_to_cut(cut, point).abs() > 60.0)
    and game.puzzle.toppings.all(topping => distance(point, topping.center) > 60.0)
}

// Expects the list and the picture to agree on each guest's piece.
fn check_guests(edit app: App, size: (Int, Int)) {
  frame = frame_after(edit app, "", size)
  (pancake, listings) = (pancake_on(frame), listings_on(frame))
  plates = app.game.service().plates
  expect frame.text().contains("{plates.count(plate => plate is not none)} of {plates.size} guests")
  for guest, plate in plates {
    listing = listings[guest]
    name = listing.title[3]
    numbers = pancake.cells.filter(cell => "{cell.symbol}" == "{guest + 1}")
    expect text_of(listing.title).contains("✓") == (plate is not none)
    piece = plate else {
      expect numbers == [] and name.style.background == :usual
      continue
    }

    // A piece's number has a bit for each cut, which is set on the cut's negative side.
    wanted_sides = List.filled_by(app.game.cuts.size, index => (piece >> index) % 2 == 0)
    cells = pancake.cells.filter(cell => {
      point = pancake.scale.center_of(cell)
      distance(point, middle) < 676.0 and sides(app.game.cuts, point) == wanted_sides
    })

    expect words_allow(listing.order, count_symbols(cells))
    expect count_symbols(listing.title) == count_symbols(cells)
    expect numbers.size <= 1 and numbers.all(number => cells.has(number))
    expect numbers.all(number => number.style.background == name.style.background)

    roomy = cells.filter(cell => has_room(app.game, pancake.scale.center_of(cell)))
    expect roomy.all(cell => cell.style.background == name.style.background)
    expect roomy.is_empty() or numbers.size == 1
  }
}

test "the list of orders shows each order, and what a served guest has" {
  screen = screen_after("ai")
  expect screen.contains("1 of 3 guests served") and screen.contains("Cuts  A-I  ?-?")
  expect screen.contains("1+ berries, no nuts, no butter")
    and screen.contains("no berries, 1 butter")
  expect screen.count("✓ ●▲") == 1 and screen.count("is waiting") == 2
}

test "each guest accepts just the pieces that their listed order describes" {
  var app = App.new(each(0..8), each(1, 4, 7))
  listings = listings_on(frame_after(edit app, ""))
  expect listings.size == app.game.puzzle.orders.size
  for guest, order in app.game.puzzle.orders {
    for berries in 0..=6 {
      for nuts in 0..=6 {
        for butter in 0..=6 {
          tally = Tally { berries, nuts, butter }
          expect order.accepts(tally) == words_allow(listings[guest].order, tally)
        }
      }
    }
  }
}

test "a guest is told when the only piece for them has gone to someone else" {
  var app = App.new(3, 7)
  screen = type_keys(edit app, "bjbmgo")
  expect screen.contains("4 of 8") and screen.count("wants another's piece") == 3
}

test "a served guest's number is written on their piece" {
  var app = sample_app()
  pancake = pancake_on(frame_after(edit app, "aiem"))
  expect "123".chars.all(number => pancake.places_of(number).size == 1)
}

test "a served guest's number, color and toppings are those of their own piece" {
  var app = App.new(each(0..6), each(3, 7))
  size = each(small_screen, large_screen)
  for cut in copy app.game.puzzle.hidden_cuts {
    app.game.lay(cut)
    check_guests(edit app, size)
  }
}

test "a served guest's number, color and toppings are their own piece's after any cuts" (
  seed: Int,
  cuts: [Cut; 16],
  is_large: Bool,
) {
  var app = App.new(seed, 1 + seed.floor_mod(7))
  for cut in cuts {
    app.game.lay(cut) catch _ {}
  }

  check_guests(edit app, if is_large { large_screen } else { small_screen })
}

test "the guests are listed by name with their orders, above a legend of the toppings" {
  var app = App.new(8, 3)
  frame = frame_after(edit app, "")
  rows = order_rows(frame).map(row => text_of(row).words().list().join(" "))
  expect rows[1..frame.rows - 2].filter(row => row != "") == [
    "0 of 4 guests served",
    "Cuts ?-? ?-?",
    "1 Pia is waiting",
    "1 berry, no butter",
    "2 Theo is waiting",
    "1 berry, no nuts, no butter",
    "3 Wren is waiting",
    "1 berry, 2+ nuts, 2 butter",
    "4 Bram is waiting",
    "1 berry, 1 butter",
    "● berry ▲ nut ■ butter",
  ]
}
