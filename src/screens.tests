// Reads a drawn frame as a player would, without the help of the code that drew it.
import extra/tui { Color, Frame, Style }
import ./geometry { Cut, Point, notch_point }

pub data Cell { column: Int, row: Int, symbol: Char, style: Style }

// Every symbol in the game is one column wide.
pub fn cells_of(frame: Frame) -> List<Cell> {
  var cells = List<Cell>()
  for row, runs in frame.runs() {
    var column = 0
    for run in runs {
      for symbol in run.text.chars {
        cells.push(Cell { column, row, symbol, style: run.style })
        column += 1
      }
    }
  }

  cells
}

// Where the pancake's middle is on the screen, and how many of its units a column is wide.
pub data Scale { column: Int, row: Int, width: Int }

pub fn Scale.center_of(self, cell: Cell) -> Point {
  Point { x: (cell.column - @column) * @width, y: (cell.row - @row) * 2 * @width }
}

// Half of a cell.
pub data Dot { point: Point, color: Color }

// Leaves out the cells that hold a letter, a number or a topping's symbol.
pub fn Scale.dots_of(self, cells: [Cell]) -> List<Dot> {
  var dots = List<Dot>()
  for cell in cells {
    if cell.symbol is not ' ' | '▀' | '▄' | '█' { continue }
    center = @center_of(cell)
    for (step, half) in [(-1, '▀'), (1, '▄')] {
      is_inked = cell.symbol == half or cell.symbol == '█'
      dots.push(Dot {
        point: Point { ..center, y: center.y + step * @width / 2 },
        color: if is_inked { cell.style.color } else { cell.style.background },
      })
    }
  }

  dots
}

pub fn distance(a: Point, b: Point) -> F64 { F64(a.x - b.x).hypot(F64(a.y - b.y)) }

// The sign says which side of the line through `start` and `end` the point is on.
pub fn distance_to_line(start: Point, end: Point, point: Point) -> F64 {
  area = (end.x - start.x) * (point.y - start.y) - (end.y - start.y) * (point.x - start.x)
  F64(area) / distance(start, end)
}

pub fn distance_to_cut(cut: Cut, point: Point) -> F64 {
  distance_to_line(notch_point(cut.from), notch_point(cut.to), point)
}

// Two points are on the same piece if these are the same.
pub fn sides(cuts: [Cut], point: Point) -> List<Bool> {
  cuts.map(cut => distance_to_cut(cut, point) > 0.0)
}
