# alignment

This Stet package lines up related sequences, such as the words of several manuscripts or the bases
of several genes. Each sequence is a row, and you put gaps into the rows by hand until the items
that belong together share a column. You can then ask what any item of one row faces in another.
Moving gaps never changes a row's items, because the gaps are stored apart from them.

## Lining up rows

In your program's folder, run `stet add DIR local/alignment`, where DIR is this folder. Put this in
src/main.stet, and run it with `stet run`. It lines up two genes, carries two positions from one to
the other, and then slides a base to the left.

```stet
import local/alignment { Alignment, Span }

fn main() {
  var rows = Alignment<u8>.new()
  rows.add_row("human", "GATTACA".bytes)
  rows.add_row("mouse", "GAACA".bytes)
  rows.open_gap("mouse", 2, 2)  // The mouse's row is now GA--ACA.

  // The human's item 4 faces an item of the mouse, but its item 3 faces a gap.
  Console.print("{rows.carry("human", 4, "mouse")}")
  if rows.carry("human", 3, "mouse") is :gap(some(before), some(after)) {
    Console.print("between {before} and {after}")
  }

  moved = rows.slide("mouse", Span(2, 3), -9)  // It stops at the A to its left.
  cells = rows.padded("mouse", rows.all_columns(), '-')
  Console.print("{moved} {cells.utf8_lossy()}")
}
```

It prints:

```text
item(2)
between 1 and 2
-2 GAA--CA
```

Once some rows are lined up, edit them as a group to keep them that way:

```stet
import local/alignment { Alignment, Span }

fn main() {
  var rows = Alignment<u8>.new()
  rows.add_padded("a", "AC---G", '-')
  rows.add_padded("b", "AC--TG", '-')
  rows.add_padded("c", "A--CTG", '-')

  // Both Cs stop at b's T, so they still share a column.
  moved = rows.slide_group(["a", "b"], Span(1, 2), 9)  // The rows are now A--C-G and A--CTG.
  rows.drop_blank_columns(rows.all_columns())
  cells = rows.padded("a", rows.all_columns(), '-')
  Console.print("{moved} {cells.utf8_lossy()}")
}
```

It prints:

```text
2 AC-G
```

demo/main.stet is a longer example, which collates three copies of a verse with words as its items.

## What you can rely on

These things are proved for any rows and any arguments, with integers as the items:

- Opening, closing, sliding and packing never change a row's items or their order, and all rows have
  the same number of columns.
- A position carries to the item in its column, or to the items around the gap that it faces.
- A slide stops at the first item in its way, and an edit of a group keeps that group lined up.
- Joining or dropping blank columns loses no item, and a cut returns every item that it removes. All
  three keep the rows lined up as they were.
- A call succeeds exactly when its arguments are valid, and one that's refused changes nothing.

The exact columns of a join are only tested. So are the wording of refusals, the default arguments,
how the calls cope with large rows, and that a program which imports the package can be released.
Nothing is proved about speed or memory. [Proofs and tests in full](#proofs-and-tests-in-full) has
the details and the limits.

## Calls

A row is known by its name. A *position* counts a row's own items, and a *column* counts its gaps
too. Both start at 0, and `Span(start, end)` leaves out its end. A bad argument fails with a
`Problem`, and changes nothing. An alignment is a plain value, so keep a copy to undo, and compare
with `==`, which ignores the order of the rows.

| Call | What it does |
|-|-|
| `add_row(name, items, gaps = [])` | Adds a row. Short rows get gaps at their ends. |
| `add_padded(name, cells, blank)` | Adds a row from cells and a blank, such as `"GA--T"` and `'-'`. A cell that equals the blank is always a gap. It refuses a blank that doesn't equal itself, such as NaN. |
| `remove_row(name)` | Removes a row, and returns its items. |
| `width`, `all_columns()`, `names()`, `has(name)` | These give the number of columns, their span, the rows' names, and whether a row is there. |
| `items(name)`, `gaps(name)` | These return a row's items and its runs of gaps. `add_row` rebuilds it from those. |
| `padded(name, columns, blank)` | Returns a row's cells in some columns, with `blank` for each gap. An item that equals the blank looks just like a gap. |
| `column(column)` | Returns each row's item in a column, or none for a gap. |
| `column_of(name, position)`, `columns_of(name, span)` | These turn positions into columns. |
| `locate(name, column)`, `positions_in(name, columns)` | These turn columns into positions. |
| `carry(source, position, target)` | Returns what the position faces in the target. That's `:item(position)`, or `:gap(before, after)` with none past a row's end. |
| `carry_span(source, span, target)` | Returns the positions of the target's items under the span. If it faces only gaps, that's the empty span between the two items around them. |
| `open_gap(name, column, count = 1)` | Pushes one row right. The alignment grows if the row has too few gaps at its end. |
| `close_gap(name, column, count = 1)` | Pulls one row left, and refuses if an item is in those columns. The width stays, so drop any blank columns that you don't want. |
| `slide(name, block, distance)` | Moves a span of items, with any gaps among them, until an item or the edge stops it. Returns how far it went, negative for left. |
| `slice(columns)`, `cut(columns)` | Returns those columns as a new alignment, numbered from 0. `cut` also removes them, items and all. |
| `drop_blank_columns(columns)` | Removes those of the columns that are blank in every row. Returns their runs, numbered as before the call. |
| `join(other, common)` | Returns both sides' rows, lined up through the row `common`. Columns where that row has gaps stay apart. No other name may be on both sides. |

**Saving a row as its cells loses any item that equals the blank,** with no warning. If you read the
words `moon`, `-` and `sea` by `padded` and add them by `add_padded`, with `-` as the blank, the new
row has just `moon` and `sea`. There are two safe ways to save a row:

- As its cells, with a blank that's none of its items.
- As its `items` and its `gaps`, which `add_row` takes. That works whatever the items are.

A *group* is a list of row names, such as `["a", "b"]` or `rows.names()`. Their order doesn't
matter, and a name that's given twice counts once. An edit happens in all of the group's rows or, if
it's refused, in none. An empty group is allowed, and an edit of it changes nothing.

| Call | What it does |
|-|-|
| `open_group_gap(group, column, count = 1)` | Opens the gap in each row. The alignment grows by what the neediest row requires. |
| `close_group_gap(group, column, count = 1)` | Closes the gap in each row. If any has an item in those columns, it refuses and names the leftmost. |
| `slide_group(group, columns, distance)` | Moves the group's items in a span of *columns*, until the edge or another item in any of its rows stops them. Returns how far they went. |
| `pack_group(group, columns, side)` | Pushes the group's items in a span of columns together at its `:left` or `:right` end. The width stays, so drop any blank columns that you don't want. |
| `blank_columns(group)` | Returns the runs of columns where none of the group's rows has an item. |

A pack keeps its group lined up, so it only squeezes out the columns that are blank in the whole
group. Packing `-A-C` and `---C` left gives `AC--` and `-C--`. To close all of a row's gaps in the
span, pack it as a group of one.

### Copies, and what the items can be

Nothing that you do to an alignment changes a copy of it, or the other way around. A copy shares the
items, and only has its own names and runs of gaps. So keeping one and then editing gaps, in either
of them, takes time and memory by the rows and their runs, and none by the items.

These calls need items that can be copied: `remove_row`, `add_padded`, `padded`, `column`, `slice`,
`cut` and `join`. The others don't, and nor does keeping a copy.

The items are shared in a `Frozen`, so Stet refuses items that have a `cleanup`, such as open files,
and an alignment can't be a `const`.

## Speed

A gap takes 16 bytes however long it is, up to the limit of 2^56 columns. Finding a position or a
column is a binary search of one row's runs, and a gap edit takes time in proportion to that row's
runs. On 20 rows of 5 million bases, with 100,000 runs in each, bench/main.stet takes under 1 µs to
carry a position, about 0.15 ms for a gap edit, 15 ms for a cut, and 1.7 s to join two of them.

A kept copy takes 16 bytes for each run of gaps, and a little for each row. For those 20 rows,
that's 32 MB and about 20 ms, and with no gaps it's about 3 KB. While a row's items are shared, with
a copy or with a join's result, `remove_row` copies them, and so does a `cut` that takes any of
them. In JavaScript, Go or a server's request they may do that even if nothing shares the items, and
in a request, adding a row copies them once too (`stet doc Frozen.of Frozen.into_owned`).

A group's open, close or slide costs one gap edit for each row, so about 2 ms for all 20. Listing
their blank columns sorts their runs, in 0.14 s, and dropping 100,000 runs of blank columns takes
0.4 s. A drop goes through every row's runs however narrow its span is, so make one call for a whole
span, and not one for each run.

A pack copies its rows' runs, and sorts those that are in its span. For all 20 rows, that's about
3 ms for 1,000 columns, and 0.6 s for the whole width.

`remove_row` visits every row. To drop many rows, add those that you're keeping to a new alignment,
with `kept.add_row(name, rows.items(name), rows.gaps(name))`. Keeping half of 100,000 short rows
takes 0.13 s that way, and 37 s by removing the others one at a time.

## Proofs and tests in full

### What's proved

These are proved about adding, removing and reading rows:
- A new alignment has no rows and no columns.
- `add_row` accepts just the lists of gaps that are in order, don't overlap, start where the items
  can reach and fit in 2^56 columns. It puts the items in the columns that those leave free.
- `add_padded` puts each item in the column of its cell. `padded` gives each item in its column and
  the blank in all the others, so a row reads back as it was added, with blanks up to the edge.
- If a row is removed, and then added again from its cells with a blank that's none of its items,
  the alignment equals what it was.
- `column` gives each row's item in that column, or none if it has a gap, in the order of `names`.
- `gaps` lists each whole run of gaps in order. If a row is removed, and then added again from its
  items and its gaps, the alignment equals what it was.
- Removing a row returns its items, and leaves the width and the other rows as they were.
- Every item has a column of its own in its row, in order, within the one width that all rows share.
- A position carries to the item in the same column, or to the nearest item on each side of the gap.
  A span carries to exactly the items under it. An empty one stays empty, at the left edge of the
  item that follows it, or else at the alignment's end.

These are proved about edits of one row, cuts and joins:
- No series of opens, closes and slides changes a row's items or their order. Each moves just the
  items that it should, by the right amount.
- A slide never passes an item, only stops short when it's touching an item or an edge, and returns
  how far it went. An empty block goes nowhere and returns 0.
- Closing a gap that was just opened, or sliding a block back, puts the row's items where they were.
  But if the open widened the alignment, it stays wider.
- A cut puts each item in the piece or in what's left, lined up as it was.
- A join keeps each row's items and how each side's rows were lined up. The common row's two copies
  have to be equal by `==`, and only the first alignment's is kept.
- After a join, items from the two sides only share a column if they faced the same item of the
  common row. If they faced the same gap in it, the first alignment's are on the left.

These are proved about groups and blank columns:
- A group stays lined up through any series of edits of that whole group: its items that shared a
  column still do, and any that was left of another still is. Those edits change no row's items, and
  move nothing outside the group.
- An open or a close moves each of the group's rows once, as the one-row call would. An open widens
  the alignment by just what the neediest row requires, and a blocked close names the leftmost
  column that's in the way.
- A slide moves all of the group's items in the span by the distance that it returns, and no others.
  It only stops short when it's touching an edge or another of the group's items. A block with no
  items goes nowhere and returns 0.
- A pack moves only the group's items in the span, and none of them leaves it. Afterward, the span's
  columns where the group has an item are side by side at the chosen end. A row can still have gaps
  there, where another of the group's rows has an item.
- A pack changes nothing if the span is empty, has none of the group's items, or is already packed
  to that side. So making the same pack a second time changes nothing more.
- `blank_columns` lists just the columns that are blank in the group, as whole runs in order.
- `drop_blank_columns` removes just the span's columns that are blank in every row, and returns them
  as runs in order. It loses no item, and moves each left by the number of columns dropped before
  it. Every position and span carries as it did.

These are proved throughout:
- A call succeeds exactly when its arguments are valid. One that's refused changes nothing, and its
  `Problem` names something that was really wrong.
- Keeping a copy and editing gaps never copy an item, since they compile for items that can't be
  copied.
- Rows keep their order, and new ones go last.
- `==` is true just when the widths match, and each name has the same items in the same columns.
- No index or sum in those calls goes out of range.

The laws about several calls are in proved.stet, and the definitions that your own claims can use
are in definitions.stet. `stet publish` proves the claims for any importer, so a program that trusts
the package can assume them. Before you publish, run slow/publishing.sh, which checks that, and
releases such a program. It takes too long to be among the other scripts.

### Where the proofs stop

- The proofs are checked with integers as the items, and `add_padded` with floats too.
- Items are compared by their own `==`. If that ignores a difference, such as a word's case or a
  zero's sign, so do `join`, `add_padded`'s test for a blank, and the alignment's `==`.
- A NaN doesn't equal itself. So `join` refuses a common row that has one, and an alignment that has
  one doesn't equal its own copy.
- Nothing is proved about speed or memory. `padded` builds every cell that it's asked for, so it
  runs out of memory on a huge span, even if that's all gaps. Read a very wide row a window at a
  time.

### What's only tested

- A join's width and the order of its items are proved, but not where the columns that are blank in
  every row end up. tests/ compares the exact columns of joins, edits and reads with a plain
  grid of cells.
- Tests check the wording of each `Problem`, and the default arguments.
- test/large_rows.stet checks that a join, a cut and the edits finish on rows with two million runs.
- test/large_groups.stet checks that the group calls and a drop finish on 20 rows of 100,000 runs,
  and on 200,000 short rows.
- test/undo.stet checks that 30 copies of 100 MB of bases, and 320 more across every kind of gap
  edit, stay under 300 MB.
- Tests check that an alignment and its copies never change each other, which is a rule of Stet's
  for any value.
- Scripts in test/ check that a program which imports the package can be released, with no proofs of
  its own. They release the two examples above, each call alone with bytes as the items, and all the
  calls together with five kinds of items.

No rule rests on a check of a call's own answer at run time.

## Changing the package

The top of alignment.stet says what each source file holds, and AGENTS.md says where the tests are
and how to run them.
