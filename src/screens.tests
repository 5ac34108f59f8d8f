// Reads a drawn frame as a player would, without the help of the code that drew it.
import extra/tui { Color, Frame, Style }
import ./geometry { Cut, Point, middle, notch_point }

// The smallest screen for each size of picture.
pub const small_screen = (80, 24)
pub const large_screen = (116, 44)

// Returns what a small terminal shows once it has been sent this output.
pub fn replay(output: [u8]) -> Frame {
  var pane = tui.Pane.new(small_screen.0, small_screen.1, 0)
  _ = pane.push(output)
  pane.frame(0)
}

pub data Cell { column: Int, row: Int, symbol: Char, style: Style }

// Every symbol in the game is one column wide.
pub fn cells_of(frame: Frame) -> List<Cell> {
  var cells = List<Cell>()
  for row, runs in frame.runs() {
    var column = 0
    for run in runs {
      for symbol in run.text.chars {
        cells.push(Cell { column, row, symbol, style: run.style })
        column += 1
      }
    }
  }

  cells
}

// Where the pancake's middle is on the screen, and how many of its units a column is wide.
pub data Scale { column: Int, row: Int, width: Int }

pub fn Scale.center_of(self, cell: Cell) -> Point {
  Point { x: (cell.column - @column) * @width, y: (cell.row - @row) * 2 * @width }
}

// Half of a cell.
pub data Dot { point: Point, color: Color }

// Leaves out the cells that hold a letter, a number or a topping's symbol.
pub fn Scale.dots_of(self, cells: [Cell]) -> List<Dot> {
  var dots = List<Dot>()
  for cell in cells {
    if cell.symbol is not ' ' | '▀' | '▄' | '█' { continue }
    center = @center_of(cell)
    for (step, half) in [(-1, '▀'), (1, '▄')] {
      is_inked = cell.symbol == half or cell.symbol == '█'
      dots.push(Dot {
        point: Point { ..center, y: center.y + step * @width / 2 },
        color: if is_inked { cell.style.color } else { cell.style.background },
      })
    }
  }

  dots
}

pub fn distance(a: Point, b: Point) -> F64 { F64(a.x - b.x).hypot(F64(a.y - b.y)) }

// The sign says which side of the line through `start` and `end` the point is on.
pub fn distance_to_line(start: Point, end: Point, point: Point) -> F64 {
  area = (end.x - start.x) * (point.y - start.y) - (end.y - start.y) * (point.x - start.x)
  F64(area) / distance(start, end)
}

pub fn distance_to_cut(cut: Cut, point: Point) -> F64 {
  distance_to_line(notch_point(cut.from), notch_point(cut.to), point)
}

// Two points are on the same piece if these are the same.
pub fn sides(cuts: [Cut], point: Point) -> List<Bool> {
  cuts.map(cut => distance_to_cut(cut, point) > 0.0)
}

// The orders are at the right edge, with a blank column before them.
pub const order_columns = 34

// The part of a screen that's left of the orders, and between the title and the status.
pub data Pancake { cells: List<Cell>, scale: Scale }

// The frame has to be a `small_screen` or a `large_screen`.
pub fn pancake_on(frame: Frame) -> Pancake {
  (rows_above, rows_below) = (1, 2)
  (columns, rows) = (frame.columns - order_columns - 1, frame.rows - rows_above - rows_below)
  Pancake {
    cells: cells_of(frame)
      .filter(cell => cell.column < columns and rows_above <= cell.row < rows_above + rows),
    scale: Scale {
      column: columns / 2,
      row: rows_above + rows / 2,
      width: if frame.columns == large_screen.0 { 18 } else { 36 },
    },
  }
}

pub fn Pancake.dots(self) -> List<Dot> { @scale.dots_of(@cells) }

pub fn Pancake.places_of(self, symbol: Char) -> List<Point> {
  @cells.filter(cell => cell.symbol == symbol).map(cell => @scale.center_of(cell))
}

// Returns the point of the rim that's nearest to this letter.
pub fn Pancake.rim_beside(self, letter: Char) -> Point {
  [place] = @places_of(letter) else panic("{letter} isn't drawn once")
  reach = distance(place, middle).to_int_clamped(1, 1000)
  Point { x: place.x * 676 / reach, y: place.y * 676 / reach }
}

pub fn top_line(screen: Str) -> Text { screen.lines()[0] }

// Returns the rows of the list of levels, with single spaces, as in "> level 3 started".
pub fn level_rows(screen: Str) -> List<Text> {
  screen.lines()
    .map(line => line.words().list().join(" "))
    .filter(line => line.starts_with("level ") or line.starts_with("> level "))
}
