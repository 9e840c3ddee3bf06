// Short ways to write items, and to read a layout as text.
import weekbars { Cell, Grid, Item, Row, Segment, lay_out }

pub fn item(first: Int, last: Int, priority: Int = 0) -> Item { Item { first, last, priority } }

pub fn pin(first: Int, last: Int, priority: Int = 0) -> Item {
  Item { first, last, priority, pinned: true }
}

fn letter(index: Int) -> Text { "{Char(u8(65 + index))}" }

fn bar_text(bar: Segment) -> Text {
  before = if bar.continues_before { "<" } else { "" }
  after = if bar.continues_after { ">" } else { "" }
  "{before}{letter(bar.item)} {bar.first}-{bar.last}{after} in {bar.lane}"
}

fn count_text(cell: Cell) -> Text {
  pins = if cell.hidden_pins == 0 { "" } else { " with {cell.hidden_pins} pinned" }
  "{cell.number} hides {cell.hidden.map(letter).join("")}{pins}"
}

// A row's segments in their listed order, each with its cells and its lane, and then its counts.
fn row_text(row: Row) -> Text {
  counts = row.cells.filter(cell => not cell.hidden.is_empty()).map(count_text)
  order = if row.pins_first { "pins first: " } else { "" }
  order + (row.segments.map(bar_text) + counts).join(", ")
}

pub fn rows_of(items: [Item], grid: Grid) -> List<Text> { lay_out(items, grid).rows.map(row_text) }

// A row's segments, as (column, width).
pub fn columns_of(items: [Item], grid: Grid, row_number: Int = 0) -> List<(Int, Int)> {
  lay_out(items, grid).rows[row_number].segments.map(bar => (bar.column, bar.width))
}

// Draws each row as a line for each lane. Items are letters from a, with < and > where they
// continue, and a count is + and its number.
pub fn picture(items: [Item], grid: Grid) -> Text {
  layout = lay_out(items, grid)
  var lines = List<Text>()
  for row in layout.rows {
    var slots = List.filled(grid.lanes, List<Text>.filled(layout.column_count, " . "))
    for bar in row.segments {
      for i in 0..bar.width {
        before = if i == 0 and bar.continues_before { "<" } else { " " }
        after = if i == bar.width - 1 and bar.continues_after { ">" } else { " " }
        slots[bar.lane][bar.column + i] = "{before}{Char(u8(97 + bar.item))}{after}"
      }
    }

    for cell in row.cells {
      if not cell.hidden.is_empty() { slots[grid.lanes - 1][cell.column] = "+{cell.hidden.size} " }
    }

    for lane in slots { lines.push("|{lane.join("")}|") }
  }

  lines.join("\n")
}
