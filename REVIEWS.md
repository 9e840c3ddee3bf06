# Reviews

## 2027-01-07, at f682f7f: no bug found
Tried, from a caller in a project of its own:
- 100,000 random calendars against a new model, written from the rules in README.md and NOTES.md.
  They mixed pins, bars that run on, hidden columns, up to 80% blanks, repeated items, ties, empty
  grids, and the least and greatest Ints. Every field of every layout agreed.
- Each refusal, input with several faults, the demo and test/large.stet.
- Times, which were all within README.md's: a million equal items, a million that span the month, a
  million rows, a million hidden cells, and a century of items that never end. The slowest new shape
  was 100,000 long bars in one row of 365 cells with no limit on lanes, at 4 seconds.

### For the owner to decide
Each of these follows the rules as they're written, but could hurt a user. Rows have 7 cells.
1. **A trip can still stop short of its holiday when bars run on.** 14 cells, 3 lanes, cell 4 blank,
   A 1–4, B 4–9. They share lane 0 and B gets the blank, so A is drawn as 1–3 `>` with two lanes
   empty below it. Readers will look for A in the next week, which is the ticket's complaint. This
   is the open question in NOTES.md.
2. **Sending pins first can take a pin wholly out of view.** 7 cells, 2 lanes, A 2–5, B 2–4 pinned,
   C 0–2 pinned. With no pins, only cell 2 hides anything, and B is drawn over 3–4. With them, C is
   whole, but B has no bar at all, and cells 2, 3 and 4 each hide B and A.
3. **An item that's only on a blank leaves no trace, even if it's pinned and bars run on.** 7 cells,
   3 lanes, cell 4 blank, A 4–4 pinned, B 1–4. B is drawn on the holiday, so the day looks complete,
   but A has no bar, count or flag. The ticket asks for this.
4. **A grid that's too large for memory stops the program, and isn't refused.** A caller who passes
   `cell_count: Int.max_value()` for "no limit", as README.md suggests for `lanes`, gets "The program
   ran out of memory" and no `Problem`.

## 2027-01-07, at 277afcd: no bug found
This looked where the review above didn't. Tried, from callers in projects of their own:
- 30,000 random calendars, with one argument changed at a time. The layout was the same with extreme
  priorities in the same order, hidden days listed twice, items added outside the grid or only on
  blanks, and everything moved down a row. Hiding a column differed from blanking its cells only in
  the columns, with bars not running on. Pinning an item, or raising its priority, never hid it in
  a new cell. One more lane never hid anything new, unless there were pins (case 4 below).
- 20,000 months built from a known answer, by filling one to five lanes with no gaps. With just
  those lanes, 59% got a count. NOTES.md allows that, since long bars go first.
- 20,000 calendars through JavaScript and Wasm builds, with cells, priorities and lanes up to
  2^53 - 1, which agreed with the native build. So did 64 calls at once with the same calls in turn.
- `stet release` of the package and of a caller, and `stet prove deps` in a caller, which all passed.
- Some 40 timing cases, with sorted and patterned priorities, hidden days at strides of a power of
  two, `cells_per_row: Int.max_value()`, and rows of 31 to 1,440 cells. Only case 3 below was slow.

### For the owner to decide
None of these breaks a written rule, but each could hurt a user. Rows have 7 cells, except in 3.
1. **A count can stand under lanes that are empty for nearly the whole week.** 14 cells, 3 lanes,
   A 0–7, B 0–7, C 7–13, D 7–13. In the second week, A and B take lanes 0 and 1 for cell 7 alone.
   Cells 8 to 13 each have two items and three lanes, but show no bar, just "+2". One pin does the
   same: with 7 cells, 2 lanes, A 0–6, B 0–6 and C 0–0 pinned, every cell hides A and B, and lane 0
   is empty from cell 1 on. Without the pin, only cell 0 has a count.
2. **A program that says `must not panic` can't be released if it calls `lay_out`,** though
   README.md says that no call panics. Put that line above a `main` that lays out one item.
   `stet release` says that "`lay_out` may panic", at bars.stet:20 and 36 other places. A wrapper
   with `claim never panics` isn't proved either, at bars.stet:223. No call did panic, and the
   package's own release proves its guards, so this may be a limit of the toolchain. With
   `must only panic explicitly`, the same caller is released.
3. **With no limit on lanes, a crowded wide row can take minutes.** One row of 1,440 cells, as for
   the minutes of a day, with bars of random start and of length 1 to 1,440. 10,000 bars took 0.1
   seconds, 50,000 took 2, 200,000 took 32, and 400,000 took 117, or 3.5 with four lanes. In a row
   of 365 cells, 200,000 took 17 seconds. That's the growth that README.md gives, and no view could
   draw so many lanes, but a server that lays out what its callers send would need a limit.
4. **Adding a lane can hide a bar that was whole, if the row has a pin.** 7 cells, A 1–3, B 2–3,
   C 3–6, D 1–5, E 4–6 pinned. With 2 lanes, pins go first, and A is whole in lane 0. With 3 they
   don't, so A is drawn as 1–1 `>`, and cells 2 and 3 hide it. A reader who makes the window taller
   loses most of A. In 400,000 random weeks, this never hid a pin or raised the total hidden.
