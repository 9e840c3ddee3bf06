// Prints January 2027, with a nine-day trip among a dozen short appointments. Then it prints it
// without its weekends, and with a pin on an appointment that was hidden.
import time { Date }
import weekbars { Grid, Item, Row, Segment }

data Event { title: Text, start: Date, days: Int = 1, priority: Int = 0, pinned: Bool = false }

const column_width = 11

fn january(day: Int) -> Date { Date { year: 2027, month: 1, day } }

fn sample_events() -> List<Event> {
  [
    Event { title: "Trip to Lisbon", start: january(8), days: 9 },
    Event { title: "Dentist", start: january(5) },
    Event { title: "Haircut", start: january(8) },
    Event { title: "Workshop", start: january(11), days: 3 },
    Event { title: "Lunch", start: january(12) },
    Event { title: "Call Ana", start: january(12) },
    Event { title: "Review", start: january(14) },
    Event { title: "Museum", start: january(14) },
    Event { title: "Keynote", start: january(14), priority: 1 },
    Event { title: "Concert", start: january(16) },
    Event { title: "Painters", start: january(20), days: 2 },
    Event { title: "Tax due", start: january(21) },
    Event { title: "Guests", start: january(29), days: 4 },
  ]
}

fn print_month(events: [Event], hidden_columns: [Int]) {
  // Cell 0 is the Monday on or before the 1st, and the days before the 1st are left blank.
  origin = january(1).monday()
  blanks = time.days_between(origin, january(1))
  grid = Grid {
    cell_count: blanks + 31,
    lanes: 3,
    hidden_columns,
    hidden_cells: List.filled_by(blanks, cell => cell),
  }

  items = events.map(event => {
    first = time.days_between(origin, event.start)
    Item { first, last: first + event.days - 1, priority: event.priority, pinned: event.pinned }
  })

  layout = weekbars.lay_out(items, grid)
  for row in layout.rows {
    Console.print("-".repeat(layout.column_count * column_width))
    print_line(row.cells.map(cell => (cell.column, "{cell.number - blanks + 1}")))
    for lane in 0..grid.lanes { print_lane(events, row, lane, lane == grid.lanes - 1) }
    for cell in row.cells {
      if cell.hidden.is_empty() { continue }
      titles = cell.hidden.map(index => events[index].title).join(", ")
      Console.print("Also on January {cell.number - blanks + 1}: {titles}")
    }
  }
}

fn print_lane(events: [Event], row: Row, lane: Int, is_last: Bool) {
  bars = row.segments.filter(bar => bar.lane == lane)
  var labels = bars.map(bar => (bar.column, bar_text(bar, events[bar.item].title)))
  for cell in row.cells {
    if is_last and not cell.hidden.is_empty() {
      labels.push((cell.column, "+{cell.hidden.size} more"))
    }
  }

  if not labels.is_empty() { print_line(labels) }
}

fn bar_text(bar: Segment, title: Str) -> Text {
  room = bar.width * column_width - 3
  left = if bar.continues_before { "<" } else { "[" }
  right = if bar.continues_after { ">" } else { "]" }
  "{left}{title.first_bytes(room).pad_end(room, '=')}{right}"
}

// Prints each label at its column.
fn print_line(labels: [(Int, Text)]) {
  var line = ""
  for (column, label) in labels.sorted_by(each => each.0) {
    line = line.pad_end(column * column_width) + label
  }

  Console.print(line)
}

fn main() {
  events = sample_events()
  Console.print("January 2027")
  print_month(events, [])
  Console.print("\nJanuary 2027, without weekends")
  print_month(events, [5, 6])
  Console.print("\nJanuary 2027, with Call Ana pinned")
  print_month(events.map(event => Event { ..event, pinned: event.title == "Call Ana" }), [])
}
