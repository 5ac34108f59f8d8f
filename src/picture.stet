// Draws the pancake. Each of the terminal's cells holds two square pixels, one above the other.
import extra/tui { Color, Frame, Style }
import ./game { Game }
import ./geometry {
  Cut, Notch, Point, middle, notch_count, notch_point, pancake_radius, topping_radius,
}
import ./kitchen { grid_width }
import ./knife { Knife, notch_letter }
import ./palette
import ./pieces { Piece, Topping, piece_at }

// `pixel` is a pixel's width in the pancake's units. It divides the toppings' grid, so that each
// topping is centered on a cell.
pub table Zoom | pixel: Int {
  large        | grid_width / 2
  small        | grid_width
}

// The notches' letters stand on a circle just outside the rim. At 9/5 of a pixel out, their cells
// all miss the pancake, and the game just fills 80 by 24 or 116 by 44. Two pixels would take 118.
fn Zoom.letter_radius(self) -> Int { pancake_radius + @pixel * 9 / 5 }

// How far the picture reaches from its middle cell.
fn Zoom.half_columns(self) -> Int { nearest_step(@letter_radius(), @pixel) + 1 }
fn Zoom.half_rows(self) -> Int { nearest_step(@letter_radius(), 2 * @pixel) }

pub fn Zoom.columns(self) -> Int { 2 * @half_columns() + 1 }
pub fn Zoom.rows(self) -> Int { 2 * @half_rows() + 1 }

pub fn Zoom.largest_within(columns: Int, rows: Int) -> Zoom? {
  Zoom.all.first_where(zoom => zoom.columns() <= columns and zoom.rows() <= rows)
}

fn Zoom.cell_center(self, column: Int, row: Int) -> Point {
  Point { x: (column - @half_columns()) * @pixel, y: (row - @half_rows()) * 2 * @pixel }
}

// Returns the column and row of the cell that holds this position.
fn Zoom.cell_at(self, x: Int, y: Int) -> (Int, Int) {
  (@half_columns() + nearest_step(x, @pixel), @half_rows() + nearest_step(y, 2 * @pixel))
}

fn nearest_step(length: Int, step: Int) -> Int {
  length.sign() * ((length.abs() + step / 2) / step)
}

// Ink is drawn as a character and paper as the background, so the rim and the cuts still show on a
// terminal without color.
type Pixel = ink(Color) | paper(Color)

type Scene { game: read Game, knife: Knife, aim: Cut?, zoom: Zoom }

// `aim` is drawn in dashes, as a cut that isn't laid.
pub fn draw(edit frame: Frame, game: Game, knife: Knife, aim: Cut?, zoom: Zoom) {
  scene = Scene { game, knife, aim, zoom }
  for row in 0..zoom.rows() {
    for column in 0..zoom.columns() {
      (upper, lower) = scene.pixels_in(column, row)
      (block, style) = join_pixels(upper, lower)
      frame.put(column, row, block, style)
    }
  }

  for topping in game.puzzle.toppings { scene.draw_topping(edit frame, topping) }
  for notch in 0..notch_count { scene.draw_letter(edit frame, notch) }
  for guest, plate in game.service().plates {
    if plate is some(piece) { scene.draw_guest(edit frame, guest, Piece(piece)) }
  }
}

fn Scene.pixels_in(self, column: Int, row: Int) -> (Pixel, Pixel) {
  center = @zoom.cell_center(column, row)
  upper = Point { ..center, y: center.y - @zoom.pixel / 2 }
  lower = Point { ..center, y: center.y + @zoom.pixel / 2 }
  (@pixel_at(upper), @pixel_at(lower))
}

fn Scene.pixel_at(self, point: Point) -> Pixel {
  claim if @is_bare(point) and result is :paper(color) {
    color == palette.piece_color(piece_at(@game.cuts, point))
  }

  // Only a cut that has been laid, or revealed, is drawn as one.
  claim if result == :ink(palette.cut_color) {
    any cut in @game.cuts { is_on_line(cut, @zoom, point) }
  }

  claim if result == :ink(palette.hint_color) {
    any hint in @game.visible_hints { is_on_line(hint, @zoom, point) }
  }

  // Only another line can hide part of a line, so none seems to pass under a topping.
  claim if @is_on_any_line(point) { result is :ink(color) and palette.is_line_color(color) }

  if not is_within(point, middle, pancake_radius) { return :paper(:usual) }
  if @aim is some(aim) and is_on_dashes(aim, @zoom, point) {
    is_clear = @game.topping_in_the_way(aim) is none
    return :ink(if is_clear { palette.aim_color } else { palette.blocked_color })
  }

  if @game.cuts.any(cut => is_on_line(cut, @zoom, point)) { return :ink(palette.cut_color) }
  if @game.visible_hints.any(hint => is_on_dashes(hint, @zoom, point)) {
    return :ink(palette.hint_color)
  }

  // A line that just misses a topping can share a pixel with its edge, so the lines come first.
  for topping in @game.puzzle.toppings {
    if is_within(point, topping.center, topping_radius) {
      return :paper(@topping_style(topping).background)
    }
  }

  if not is_within(point, middle, pancake_radius - grid_width) {
    is_notch = any notch in 0..notch_count { is_within(point, notch_point(notch), grid_width) }
    return :ink(if is_notch { palette.notch_color } else { palette.crust_color })
  }

  :paper(palette.piece_color(piece_at(@game.cuts, point)))
}

// The point is on the pancake, and no topping covers it.
spec fn Scene.is_bare(self, point: Point) -> Bool {
  is_within(point, middle, pancake_radius) and every topping in @game.puzzle.toppings {
    not is_within(point, topping.center, topping_radius)
  }
}

// The point is on the pancake, and on a cut that's laid, hinted or aimed.
spec fn Scene.is_on_any_line(self, point: Point) -> Bool {
  is_laid = any cut in @game.cuts { is_on_line(cut, @zoom, point) }
  is_hinted = any hint in @game.visible_hints { is_on_dashes(hint, @zoom, point) }
  is_aimed = @aim is some(aim) and is_on_dashes(aim, @zoom, point)
  is_within(point, middle, pancake_radius) and (is_laid or is_hinted or is_aimed)
}

// Wherever the pancake itself shows, two pixels have the same color exactly when no cut runs
// between them.
pub proof fn only_pieces_share_colors(scene: Scene, a: Point, b: Point) {
  require scene.is_bare(a) and scene.pixel_at(a) is :paper(_)
  require scene.is_bare(b) and scene.pixel_at(b) is :paper(_)

  claim (scene.pixel_at(a) == scene.pixel_at(b))
    == every cut in scene.game.cuts { cut.cuts_off(a) == cut.cuts_off(b) }

  pieces.only_cuts_divide(scene.game.cuts, a, b)
}

// No pixel gives away a hidden cut, since it would be the same whatever they were.
pub proof fn pixels_ignore_hidden_cuts(a: Scene, b: Scene, point: Point) {
  require a.game.puzzle.toppings == b.game.puzzle.toppings
  require a.game.cuts == b.game.cuts and a.game.visible_hints == b.game.visible_hints
  require a.aim == b.aim and a.zoom == b.zoom

  claim a.pixel_at(point) == b.pixel_at(point)
}

fn is_within(point: Point, center: Point, radius: Int) -> Bool {
  point.squared_distance(center) <= radius * radius
}

// Returns how far the cut reaches across and down.
fn extent(cut: Cut) -> (Int, Int) {
  (start, end) = (notch_point(cut.from), notch_point(cut.to))
  ((end.x - start.x).abs(), (end.y - start.y).abs())
}

// A line takes the nearest pixel in each row if it's steep, and in each column if it isn't.
fn is_on_line(cut: Cut, zoom: Zoom, point: Point) -> Bool {
  // It strays no more than half a pixel from the cut.
  claim if result {
    4 * cut.offset(point) * cut.offset(point) <= zoom.pixel * zoom.pixel * cut.squared_length()
  }

  (width, height) = extent(cut)
  reach = zoom.pixel / 2 * max(width, height)
  -reach < cut.offset(point) <= reach
}

// A dashed line leaves out every third pixel.
fn is_on_dashes(cut: Cut, zoom: Zoom, point: Point) -> Bool {
  (width, height) = extent(cut)
  along = if width > height { point.x } else { point.y }
  is_on_line(cut, zoom, point) and along.floor_div(zoom.pixel).floor_mod(3) != 0
}

fn join_pixels(upper: Pixel, lower: Pixel) -> (Str, Style) {
  match (upper, lower) {
    (:paper(a), :paper(b)) if a == b => (" ", Style { background: a })
    (:ink(a), :ink(b)) if a == b => ("█", Style { color: a })
    (:paper(background), :ink(color) | :paper(color)) => ("▄", Style { color, background })
    (:ink(color), :ink(background) | :paper(background)) => ("▀", Style { color, background })
  }
}

fn Scene.topping_style(self, topping: Topping) -> Style {
  if @aim is some(aim) and aim.touches(topping.center) {
    palette.blocked_topping_style
  } else {
    palette.topping_style(topping.kind)
  }
}

fn Scene.draw_topping(self, edit frame: Frame, topping: Topping) {
  (column, row) = @zoom.cell_at(topping.center.x, topping.center.y)
  style = @topping_style(topping)
  frame.put(column, row, palette.topping_symbol(topping.kind), style)
  if @zoom is not :small { return }

  // At this size a topping is two pixels wide, so it takes half of the cell on each side.
  for (side, half) in [(-1, "▐"), (1, "▌")] {
    if @pixels_in(column + side, row) is (:paper(upper), :paper(lower)) and upper == lower {
      frame.put(column + side, row, half, Style { color: style.background, background: upper })
    }
  }
}

// Writes the guest's number near the middle of their piece, unless the piece is too small for it.
fn Scene.draw_guest(self, edit frame: Frame, guest: Size, piece: Piece) {
  cells = @free_cells(piece)
  if cells.is_empty() { return }
  mean = Point {
    x: cells.sum(cell => cell.x) / cells.size,
    y: cells.sum(cell => cell.y) / cells.size,
  }

  nearest = cells.min_by(cell => cell.squared_distance(mean)) else panic("there's a cell")
  (column, row) = @zoom.cell_at(nearest.x, nearest.y)
  frame.put(column, row, "{guest + 1}", palette.label_style(piece))
}

// Returns the centers of the piece's cells that are clear of the crust, the cuts and the toppings.
fn Scene.free_cells(self, piece: Piece) -> List<Point> {
  var cells = List<Point>()
  for row in 0..@zoom.rows() {
    for column in 0..@zoom.columns() {
      cell = @zoom.cell_center(column, row)
      if piece_at(@game.cuts, cell) == piece
          and is_within(cell, middle, pancake_radius - 2 * grid_width)
          and not @game.cuts.any(cut => cut.touches(cell))
          and not @game.puzzle.toppings.any(
            topping => is_within(cell, topping.center, grid_width + @zoom.pixel / 2)
          ) {
        cells.push(cell)
      }
    }
  }

  cells
}

fn Scene.draw_letter(self, edit frame: Frame, notch: Notch) {
  point = notch_point(notch)
  radius = @zoom.letter_radius()
  (column, row) =
    @zoom.cell_at(point.x * radius / pancake_radius, point.y * radius / pancake_radius)
  style = Style { ..@letter_style(notch), reverse: notch == @knife.at }
  frame.put(column, row, "{notch_letter(notch)}", style)
}

// Once a cut has its first end, the letters show where it could go.
fn Scene.letter_style(self, notch: Notch) -> Style {
  start = @knife.start else return palette.strong
  if notch == start { return palette.picked_notch_style }
  is_clear = @game.topping_in_the_way(Cut.between(start, notch)) is none
  if is_clear { palette.clear_notch_style } else { palette.quiet }
}
