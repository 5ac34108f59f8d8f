// Draws the pancake. Each of the terminal's cells holds two square pixels, one above the other.
import extra/tui { Color, Frame, Style }
import ./game { Game }
import ./geometry {
  Cut, Notch, Point, middle, notch_count, notch_point, pancake_radius, topping_radius,
}
import ./kitchen { grid_width }
import ./palette { crust_color, cut_color, notch_color, piece_color, topping_style, topping_symbol }
import ./pieces { Topping, piece_at }

// `pixel` is a pixel's width in the pancake's units. It divides the toppings' grid, so that each
// topping is centered on a cell.
pub table Zoom | pixel: Int {
  large        | grid_width / 2
  small        | grid_width
}

// The notches' letters stand on a circle just outside the rim.
fn Zoom.letter_radius(self) -> Int { pancake_radius + @pixel * 9 / 5 }

// How far the picture reaches from its middle cell.
fn Zoom.half_columns(self) -> Int { nearest_step(@letter_radius(), @pixel) + 1 }
fn Zoom.half_rows(self) -> Int { nearest_step(@letter_radius(), 2 * @pixel) }

pub fn Zoom.columns(self) -> Int { 2 * @half_columns() + 1 }
pub fn Zoom.rows(self) -> Int { 2 * @half_rows() + 1 }

pub fn Zoom.largest_within(columns: Int, rows: Int) -> Zoom? {
  Zoom.all.first_where(zoom => zoom.columns() <= columns and zoom.rows() <= rows)
}

fn Zoom.cell_center(self, column: Int, row: Int) -> Point {
  Point { x: (column - @half_columns()) * @pixel, y: (row - @half_rows()) * 2 * @pixel }
}

// Returns the column and row of the cell that holds this position.
fn Zoom.cell_at(self, x: Int, y: Int) -> (Int, Int) {
  (@half_columns() + nearest_step(x, @pixel), @half_rows() + nearest_step(y, 2 * @pixel))
}

fn nearest_step(length: Int, step: Int) -> Int {
  length.sign() * ((length.abs() + step / 2) / step)
}

pub fn notch_letter(notch: Notch) -> Char { Char(u8('A' + notch)) }

// Ink is drawn as a character and paper as the background, so the rim and the cuts still show on a
// terminal without color.
type Pixel = ink(Color) | paper(Color)

pub fn draw(edit frame: Frame, game: Game, zoom: Zoom) {
  for row in 0..zoom.rows() {
    for column in 0..zoom.columns() {
      (upper, lower) = zoom.pixels_in(game, column, row)
      (block, style) = join_pixels(upper, lower)
      frame.put(column, row, block, style)
    }
  }

  for topping in game.puzzle.toppings { draw_topping(edit frame, game, zoom, topping) }
  for notch in 0..notch_count { draw_letter(edit frame, zoom, notch, Style { bold: true }) }
}

fn Zoom.pixels_in(self, game: Game, column: Int, row: Int) -> (Pixel, Pixel) {
  center = @cell_center(column, row)
  upper = Point { ..center, y: center.y - @pixel / 2 }
  lower = Point { ..center, y: center.y + @pixel / 2 }
  (pixel_at(game, self, upper), pixel_at(game, self, lower))
}

fn pixel_at(game: Game, zoom: Zoom, point: Point) -> Pixel {
  if not is_within(point, middle, pancake_radius) { return :paper(:usual) }
  for topping in game.puzzle.toppings {
    if is_within(point, topping.center, topping_radius) {
      return :paper(topping_style(topping.kind).background)
    }
  }

  if game.cuts.any(cut => is_on_line(cut, zoom, point)) { return :ink(cut_color) }
  if not is_within(point, middle, pancake_radius - grid_width) {
    is_notch = any notch in 0..notch_count { is_within(point, notch_point(notch), grid_width) }
    return :ink(if is_notch { notch_color } else { crust_color })
  }

  :paper(piece_color(piece_at(game.cuts, point)))
}

fn is_within(point: Point, center: Point, radius: Int) -> Bool {
  point.squared_distance(center) <= radius * radius
}

// A line takes the nearest pixel in each row if it's steep, and in each column if it isn't.
fn is_on_line(cut: Cut, zoom: Zoom, point: Point) -> Bool {
  (start, end) = (notch_point(cut.from), notch_point(cut.to))
  reach = zoom.pixel / 2 * max((end.x - start.x).abs(), (end.y - start.y).abs())
  -reach < cut.offset(point) <= reach
}

fn join_pixels(upper: Pixel, lower: Pixel) -> (Str, Style) {
  match (upper, lower) {
    (:paper(a), :paper(b)) if a == b => (" ", Style { background: a })
    (:ink(a), :ink(b)) if a == b => ("█", Style { color: a })
    (:paper(background), :ink(color) | :paper(color)) => ("▄", Style { color, background })
    (:ink(color), :ink(background) | :paper(background)) => ("▀", Style { color, background })
  }
}

fn draw_topping(edit frame: Frame, game: Game, zoom: Zoom, topping: Topping) {
  (column, row) = zoom.cell_at(topping.center.x, topping.center.y)
  style = topping_style(topping.kind)
  frame.put(column, row, topping_symbol(topping.kind), style)
  if zoom is not :small { return }

  // At this size a topping is two pixels wide, so it takes half of the cell on each side.
  for (side, half) in [(-1, "▐"), (1, "▌")] {
    if zoom.pixels_in(game, column + side, row) is (:paper(upper), :paper(lower))
        and upper == lower {
      frame.put(column + side, row, half, Style { color: style.background, background: upper })
    }
  }
}

fn draw_letter(edit frame: Frame, zoom: Zoom, notch: Notch, style: Style) {
  point = notch_point(notch)
  radius = zoom.letter_radius()
  (column, row) = zoom.cell_at(point.x * radius / pancake_radius, point.y * radius / pancake_radius)
  frame.put(column, row, "{notch_letter(notch)}", style)
}
