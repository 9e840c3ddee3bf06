#!/bin/sh
# Releases and runs programs that promise not to panic, in a project of their own. Stet checks the
# package again for such a caller, and can refuse it even though all the package's own proofs pass.
set -eu

package=$PWD
project=$(mktemp -d)
trap 'rm -rf "$project"' EXIT

cd "$project"
cp "$package/package.stet" .
mkdir src
stet add "$package" local/weekbars
status=0

# Releases src/main.stet, and compares what it prints with the second argument.
releases() {
  echo "== $1"
  if stet release && out/main > printed.txt && echo "$2" | diff -u - printed.txt; then return; fi
  echo "FAILED: $1"
  status=1
}

# Writes a program that lays out one item, with this many lanes.
one_item() {
  cat > src/main.stet <<END
must not panic

import local/weekbars { Grid, Item }

fn main() {
  grid = Grid { cell_count: 7, lanes: $1 }
  layout = weekbars.lay_out([Item { first: 1, last: 2 }], grid) catch problem {
    Console.print("{problem}")
    return
  }

  Console.print("{layout.rows.size}")
}
END
}

one_item 2
releases "a program that must not panic lays out an item" 1

one_item 0
releases "a program that must not panic handles a refusal" \
  "lanes has to be at least 1, so that a count has somewhere to go"

cat > src/main.stet <<END
import local/weekbars { Grid, Item }

fn row_count(items: [Item], grid: Grid) -> Int {
  claim never panics

  layout = weekbars.lay_out(items, grid) catch _ { return 0 }
  layout.rows.size
}

fn main() {
  Console.print("{row_count([Item { first: 1, last: 2 }], Grid { cell_count: 7, lanes: 2 })}")
}
END
releases "a function that never panics passes on any items and grid" 1

# Writes a program with the first line at its top, and the second in a function that passes on any
# items and grid. That reaches all of the package, and trusts the indexes that come back, as a view
# does. If the package gets another pub function, call it here.
any_input() {
  cat > src/main.stet <<END
$1

import local/weekbars { Grid, Item }

fn describe(items: [Item], grid: Grid) -> Text {
  $2

  layout = weekbars.lay_out(items, grid) catch problem { return "{problem}" }
  var words = List<Text>()
  for row in layout.rows {
    for bar in row.segments { words.push("drawn:{items[bar.item].last}") }
    for cell in row.cells {
      for index in cell.hidden { words.push("hidden:{items[index].last}") }
    }
  }

  words.join(" ")
}

fn main() {
  items = [Item { first: 0, last: 2 }, Item { first: 0, last: 0, pinned: true }]
  Console.print(describe(items, Grid { cell_count: 7, lanes: 1 }))
}
END
}

# Stet checks each promise in its own way, so each is tried without the other.
any_input "must not panic" ""
releases "a program that must not panic reads any layout" "drawn:2 hidden:0 hidden:2"

any_input "" "claim never panics"
releases "a function that never panics reads any layout" "drawn:2 hidden:0 hidden:2"

exit $status
