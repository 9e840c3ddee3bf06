# Reviews

## 2027-01-07, at f682f7f: no bug found
Tried, from a caller in a project of its own:
- 100,000 random calendars against a new model, written from the rules in README.md and NOTES.md.
  They mixed pins, bars that run on, hidden columns, up to 80% blanks, repeated items, ties, empty
  grids, and the least and greatest Ints. Every field of every layout agreed.
- Each refusal, input with several faults, the demo and test/large.stet.
- Times, which were all within README.md's: a million equal items, a million that span the month, a
  million rows, a million hidden cells, and a century of items that never end. The slowest new shape
  was 100,000 long bars in one row of 365 cells with no limit on lanes, at 4 seconds.

### For the owner to decide
Each of these follows the rules as they're written, but could hurt a user. Rows have 7 cells.
1. **A trip can still stop short of its holiday when bars run on.** 14 cells, 3 lanes, cell 4 blank,
   A 1–4, B 4–9. They share lane 0 and B gets the blank, so A is drawn as 1–3 `>` with two lanes
   empty below it. Readers will look for A in the next week, which is the ticket's complaint. This
   is the open question in NOTES.md.
2. **Sending pins first can take a pin wholly out of view.** 7 cells, 2 lanes, A 2–5, B 2–4 pinned,
   C 0–2 pinned. With no pins, only cell 2 hides anything, and B is drawn over 3–4. With them, C is
   whole, but B has no bar at all, and cells 2, 3 and 4 each hide B and A.
3. **An item that's only on a blank leaves no trace, even if it's pinned and bars run on.** 7 cells,
   3 lanes, cell 4 blank, A 4–4 pinned, B 1–4. B is drawn on the holiday, so the day looks complete,
   but A has no bar, count or flag. The ticket asks for this.
4. **A grid that's too large for memory stops the program, and isn't refused.** A caller who passes
   `cell_count: Int.max_value()` for "no limit", as README.md suggests for `lanes`, gets "The program
   ran out of memory" and no `Problem`.
