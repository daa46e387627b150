# Notes

## Rules that must always hold
1. Opening, closing, sliding or packing never changes my rows' items or their order. It moves only
   the items that I asked it to, so nothing moves outside the row or the group that I named.
2. All rows have the same number of columns, and each item has a column of its own among them.
3. A position carries to the item in the same column, or, if it faces a gap, to the two items around
   that gap. A span carries to exactly the items that lie under it.
4. A slide goes as far as I asked, unless an item or the edge is in its way, and then it stops
   there.
5. A group edit keeps my group lined up: its items that shared a column still do, and any that was
   left of another still is.
6. A pack moves nothing outside its span, and no item leaves the span. Making the same pack a second
   time changes nothing more.
7. A cut loses nothing: each item is in the piece or in what's left, lined up as it was.
8. Dropping blank columns loses no item, and every position and span carries just as it did before.
9. A join keeps all that each alignment had lined up, and lines up nothing new except through an
   item of the common row.
10. An edit happens in full, in all of the rows that I named, or it's refused and changes nothing.
11. When a row is added from cells, a cell that equals the blank is always a gap.
12. Nothing that I do to an alignment changes a copy that I kept, or the other way around. A copy
    that I keep across gap edits takes no memory for its items.
13. A program that imports the package can be released, whichever calls it makes, and can rely on
    the published proofs.

## Other rules
- A gap can be opened at any column or just after the last, and the alignment grows to hold it.
- A count of 0 opens or closes nothing, even at a column that has an item. Its column is still
  checked.
- If `close_gap` runs past the edge, it names the first column that isn't there. If items are in its
  way, it names the column of the first.
- If several arguments are bad, the `Problem` may name any one of them.
- `add_row` accepts gaps that touch, and empty ones wherever a gap could start.
- An alignment keeps its columns when its last row is removed, so saving its rows then doesn't save
  its width.
- Columns that are blank in every row stay until they're cut or dropped, and a join keeps them too.
- A join's rows are the first alignment's and then the other's, each in their own order.
- An unknown name in a group refuses the call. An empty group's other arguments are still checked,
  but opening a gap in it is never too wide.
- A group's block is its items in a span of columns, without the blank columns at the span's ends.
  Any of the group's rows can stop it, even one that has nothing in the block, and no other row can.
- Every column is blank in an empty group, and in an alignment with no rows.
- A drop's runs are whole as far as they lie inside its span.
- The group calls and a drop take time by the runs of gaps, and not by the columns or the items.
