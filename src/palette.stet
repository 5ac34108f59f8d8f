// The game's colors, styles and symbols. The colors are all among the 256 that most terminals
// have, so on those terminals, colors that differ here differ on the screen too.
import extra/tui { Color, Style }
import ./pieces { Kind, Piece }

pub const crust_color = Color.numbered(130)
pub const cut_color = Color.numbered(236)
pub const notch_color = Color.numbered(231)
pub const aim_color = Color.numbered(26)
pub const hint_color = Color.numbered(28)
pub const blocked_color = Color.numbered(196)

pub spec fn is_line_color(color: Color) -> Bool {
  color == cut_color or color == hint_color or color == aim_color or color == blocked_color
}

// These are all pale, so that toppings stand out. An uncut pancake is piece 0.
pub table piece_color(piece: Piece) -> Color {
  0  => :numbered(222)
  1  => :numbered(217)
  2  => :numbered(151)
  3  => :numbered(153)
  4  => :numbered(183)
  5  => :numbered(230)
  6  => :numbered(116)
  7  => :numbered(215)
  8  => :numbered(192)
  9  => :numbered(147)
  10 => :numbered(225)
  11 => :numbered(114)
  12 => :numbered(209)
  13 => :numbered(211)
  14 => :numbered(180)
  15 => :numbered(159)
}

claim every a: Piece {
  every b: Piece { a == b or piece_color(a) != piece_color(b) }
}

pub table topping_symbol(kind: Kind) -> Str {
  :berry  => "●"
  :nut    => "▲"
  :butter => "■"
}

// The background is the topping's own color, and its symbol is drawn on that.
pub table topping_style(kind: Kind) -> Style {
  :berry  => Style { color: :numbered(141), background: :numbered(54) }
  :nut    => Style { color: :numbered(223), background: :numbered(94) }
  :butter => Style { color: :numbered(166), background: :numbered(226) }
}

// A topping that's in the way of the knife's aim.
pub const blocked_topping_style = Style { color: notch_color, background: blocked_color }

// These are for words, and can be read on a dark terminal or a light one.
pub table topping_text_style(kind: Kind) -> Style {
  :berry  => Style { color: :numbered(135) }
  :nut    => Style { color: :numbered(173) }
  :butter => Style { color: :numbered(178) }
}

// A guest's number has the same look on their piece as in the list of orders.
pub fn label_style(piece: Piece) -> Style {
  Style { color: :numbered(16), background: piece_color(piece), bold: true }
}

// The looks of the text.
pub const strong = Style { bold: true }
pub const quiet = Style { dim: true }
pub const good_news = Style { color: :green, bold: true }
pub const warning = Style { color: :red, bold: true }
pub const alarm = Style { ..warning, reverse: true }
pub const hint_style = Style { color: :green }
pub const star_style = Style { color: :numbered(178), bold: true }

// The letters of a half-picked cut's first notch, and of those that it could go to. The status
// calls the clear ones green, or bold on a terminal without color.
pub const picked_notch_style = Style { color: :cyan, bold: true, underline: true }
pub const clear_notch_style = good_news
