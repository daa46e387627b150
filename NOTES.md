# Notes

## Open questions about the spec
- **Is the price of cheap copies acceptable?** Rule 16 needs copies to share their items, and it was
  put ahead of keeping all else as it was. Stet then doesn't let an alignment be a `const`, or hold
  items that have a `cleanup`. Adding, slicing or cutting also takes about 10 ns more for each row,
  which only shows on very short rows, where it's about a fifth. README.md says when a call has to
  copy shared items.

## Rules that must always hold
1. Opening, closing or sliding never changes my rows' items or their order, and moves only the
   items that I asked it to.
2. All rows have the same number of columns, and each item has a column of its own among them.
3. A position carries to the item in the same column, or, if it faces a gap, to the two items around
   that gap. A span carries to exactly the items that lie under it.
4. A slide goes as far as I asked, unless an item or the edge is in its way, and then it stops
   there.
5. A cut loses nothing: each item is in the piece or in what's left, lined up as it was.
6. A join keeps all that each alignment had lined up, and lines up nothing new except through an
   item of the common row.
7. An edit that's refused changes nothing.
8. A group edit keeps my group lined up: its items that shared a column still do, and any that was
   left of another still is. It changes no row's items, and moves nothing outside the group.
9. A group edit happens in all of its rows or, if it's refused, in none.
10. Dropping blank columns loses no item, and every position and span carries just as it did before.
11. A pack never changes my rows' items or their order, and moves nothing outside the span or the
    group. No item leaves the span.
12. Making the same pack a second time changes nothing more.
13. A program that imports the package can be released, whichever calls it makes.
14. When a row is added from cells, a cell that equals the blank is always a gap.
15. Nothing that I do to an alignment changes a copy that I kept, and nothing that I do to the copy
    changes the original.
16. A copy that I keep across gap edits takes no memory for its items.

## Other rules
- A cut removes columns, and a slice copies them. A cut isn't a gap edit, so it's the one edit that
  takes items out of a row.
- A join keeps apart the columns where the common row has gaps, with the first alignment's on the
  left. It refuses a second row that's on both sides.
- NaN matches nothing, so it's refused as a blank, and in the common row of a join.
- Rows are removed one at a time.
- Reading a row's cells has no limit on its span, so one that's too large for memory stops the
  caller's program.
- An empty span carries to an empty span, at the left edge of the item that has its position, or at
  the alignment's end if no item does.
- Sliding an empty block moves nothing and returns 0, and a count of 0 opens or closes nothing.
- A gap can be opened at any column or just after the last, and the alignment grows to hold it.
- `add_row` accepts gaps that touch, and empty ones wherever a gap could start.
- Removing a row never changes the width, even if it's the last row. So an alignment can have
  columns and no rows, and saving its rows then doesn't save its width.
- If several arguments are bad, the `Problem` may name any one of them.
- If `close_gap` runs past the edge, it names the first column that isn't there. If items are in its
  way, it names the column of the first.
- Columns that are blank in every row stay until they're cut or dropped, and a join keeps them too.
- A join's rows are the first alignment's and then the other's, each in their own order.
- An unknown name in a group refuses the call. An empty group's other arguments are still checked.
- Opening a gap in an empty group is never too wide.
- A group's block is its items in a span of columns, without the blank columns at the span's ends.
  Any of the group's rows can stop it, even one that has nothing in the block, and no other row can.
- A pack squeezes out only the columns that are blank in the whole group.
- A pack keeps the width, and the columns that end up blank. If its span is empty, or the group has
  no items there, it succeeds and changes nothing.
- Every column is blank in an empty group, and in an alignment with no rows.
- A drop's runs are whole as far as they lie inside its span, and go from left to right.
- The group calls and a drop take time by the runs of gaps, and not by the columns or the items.
