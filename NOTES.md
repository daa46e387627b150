# Notes

## Open questions about the spec
- **Does "cut out a range of columns" remove them, or copy them?** Both are offered. `cut` removes
  the columns and returns them, and `slice` copies them. A cut isn't a gap edit, so it's the one
  edit that takes items out of a row.
- **In a join, what if both alignments have a gap at the same place in the common row?** Nothing
  says that those columns correspond, so they're kept apart, with the first alignment's on the left.
  Some tools overlay them, which is narrower but lines up items that nobody compared.
- **What if two alignments have several rows in common?** They could disagree on how those line up,
  so the join is refused until the others are removed from one side.
- **Should a NaN item match another NaN?** Items are compared by their own `==`, so it doesn't: NaN
  is refused as a blank, and in the common row of a join. Allowing those would take a comparison
  that the caller supplies.
- **Will users drop rows by the thousand?** The spec only speaks of editing by hand, so `remove_row`
  visits every row, and README.md shows a quick way around it. The alternative is a call that
  removes many rows in one pass.
- **Should `padded` refuse a huge span?** It has no limit, since any would be made up, so a span too
  large for memory stops the caller's program. The alternative is a limit that the caller sets.

## Rules that must always hold
1. Opening, closing or sliding never changes my rows' items or their order, and moves only the
   items that I asked it to.
2. All rows have the same number of columns, and each item has a column of its own among them.
3. A position carries to the item in the same column, or, if it faces a gap, to the two items around
   that gap. A span carries to exactly the items that lie under it.
4. A slide goes as far as I asked, unless an item or the edge is in its way, and then it stops there.
5. A cut loses nothing: each item is in the piece or in what's left, lined up as it was.
6. A join keeps all that each alignment had lined up, and lines up nothing new except through an
   item of the common row.
7. An edit that's refused changes nothing.

## Other rules
- An empty span carries to an empty span, at the left edge of the item that has its position, or at
  the alignment's end if no item does.
- Sliding an empty block moves nothing and returns 0, and a count of 0 opens or closes nothing.
- A gap can be opened at any column or just after the last, and the alignment grows to hold it.
- `add_row` accepts gaps that touch, and empty ones wherever a gap could start.
- Removing a row never changes the width, even if it's the last row. So an alignment can have
  columns and no rows, and saving its rows then doesn't save its width.
- If several arguments are bad, the `Problem` may name any one of them.
- If `close_gap` runs past the edge, it names the first column that isn't there. If items are in its
  way, it names the column of the first.
- Columns that are blank in every row stay until they're cut, and a join keeps them too.
- A join's rows are the first alignment's and then the other's, each in their own order.
