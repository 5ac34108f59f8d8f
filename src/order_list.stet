// The list beside the pancake: the cuts so far, and each guest's order and plate.
import extra/term_ui as ui
import extra/tui { Run }
import ./game { Game, Service }
import ./kitchen { Level }
import ./knife { cut_name }
import ./orders { Order }
import ./palette
import ./pieces { Kind, Tally }

pub const width = 34

// The rows that aren't a guest's: two above, one below, and the gaps beside them.
const other_rows = 5

const names = [
  "Ada", "Bram", "Cleo", "Dev", "Esme", "Femi", "Gus", "Hana", "Ivo", "Juno", "Kofi", "Lena",
  "Milo", "Noor", "Otto", "Pia", "Rafa", "Suki", "Theo", "Uma", "Vic", "Wren", "Yara",
]

// These skip through the names, so that a list of guests doesn't read as A, B, C, and the next
// level's doesn't just shift it by a row. There are 23 names, which is prime, so neither step comes
// back to a name before it has visited them all, and no two guests at a table share one.
const level_step = 5
const guest_step = 3

fn guest_name(level: Level, guest: Size) -> Str {
  // The level is reduced first, since the highest ones would overflow.
  names[(level % names.size * level_step + guest * guest_step) % names.size]
}

pub fn show(game: Game, level: Level, rows: Int) {
  service = game.service()
  guests = game.puzzle.orders.size
  ui.column(width: :fixed(width), gap: 1, () => {
    ui.column(() => {
      served = service.plates.count(plate => plate is not none)
      ui.label("{served} of {guests} guests served", style: palette.strong)
      ui.styled_text(cut_runs(game), wraps: false)
    })

    ui.column(gap: if other_rows + 3 * guests - 1 <= rows { 1 } else { 0 }, () => {
      for guest, order in game.puzzle.orders {
        name = guest_name(level, guest)
        ui.column(() => {
          ui.styled_text(guest_runs(guest, name, order, service), wraps: false)
          ui.styled_text(order_runs(order), wraps: false)
        })
      }
    })

    ui.styled_text(Kind.all.flat_map(kind => legend_runs(kind)), wraps: false)
  })
}

fn cut_runs(game: Game) -> List<Run> {
  [
    Run { text: "Cuts" },
    Run { text: game.cuts.map(cut => "  {cut_name(cut)}").join("") },
    Run { text: "  ?-?".repeat(game.cuts_allowed() - game.cuts.size), style: palette.quiet },
  ]
}

// A guest who is served takes the color of their piece, and shows what lies on it.
fn guest_runs(guest: Size, name: Str, order: Order, service: Service) -> List<Run> {
  title = " {guest + 1} {name} ".pad_end(8)
  piece = service.plates[guest] else {
    is_taken = service.tallies.any(tally => order.accepts(tally))
    remark = if is_taken { " wants another's piece" } else { " is waiting" }
    return [Run { text: title, style: palette.strong }, Run { text: remark, style: palette.quiet }]
  }

  var runs: List<Run> = [
    Run { text: title, style: palette.label_style(piece) },
    Run { text: " ✓ ", style: palette.good_news },
  ]

  runs.append(tally_runs(service.tallies[piece]))
  runs
}

fn tally_runs(tally: Tally) -> List<Run> {
  Kind.all.map(kind => Run {
    text: palette.topping_symbol(kind).repeat(tally.count(kind)),
    style: palette.topping_text_style(kind),
  })
}

fn order_runs(order: Order) -> List<Run> {
  var runs = List<Run>()
  for kind in Kind.all {
    words = order.wish(kind).in_words(kind) else continue
    runs.push(Run { text: if runs.is_empty() { "   " } else { ", " } })
    runs.push(Run { text: words, style: palette.topping_text_style(kind) })
  }

  runs
}

fn legend_runs(kind: Kind) -> List<Run> {
  [
    Run { text: " {palette.topping_symbol(kind)} ", style: palette.topping_style(kind) },
    Run { text: " {kind.one}  " },
  ]
}
