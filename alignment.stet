// Several sequences, held in shared columns by putting gaps between their items.
//
// A row is known by its name. A *position* counts a row's own items, and a *column* counts its gaps
// too. Both start at 0. A call that fails changes nothing.
//
// This file has the types, and the lookups and checks that the calls share. The rest is in:
//
//   rows.stet         adding and removing rows
//   reading.stet      reading items, gaps and cells
//   carrying.stet     going between positions and columns, and from row to row
//   editing.stet      opening, closing and sliding in one row
//   groups.stet       the same in a group of rows
//   packing.stet      packing a group
//   columns.stet      slicing and cutting
//   blanks.stet       finding and dropping blank columns
//   overlaying.stet   finding the columns that some rows fill, for a pack and for blanks.stet
//   joining.stet      joining two alignments, with merging.stet to merge their columns
//   layout.stet       how one row's gaps are stored
//   definitions.stet  the definitions that the code's claims and invariants are written in
//   proofs/           lemmas, with any definitions that only they use, in a file for each subject
//   proved.stet       the laws about several calls

pub module

must only panic explicitly

import ./layout { Layout }
import ./merging { Merged, merge }

part rows, reading, carrying, editing, groups, packing, columns, blanks, overlaying, joining
part definitions
part proofs/rows, proofs/reading, proofs/packing, proofs/joining, proofs/equality

// The most columns that an alignment can have, which is also the size of the largest List.
pub const max_width = layout.max_width

// A range of positions or of columns, which includes its start and not its end.
pub data Span { start: Int, end: Int }

pub fn Span.new(start: Int, end: Int) -> Span { Span { start, end } }

// What a row has in a column: the position of an item, or a gap with the positions of the items
// around it. A gap at the row's start has nothing before it, and one at its end has nothing after.
pub type Place = item(Int) | gap(Int?, Int?)

pub type Problem =
  | no_such_row(Text)
  | duplicate_row(Text)
  | no_such_position(Int)
  | no_such_column(Int)
  | bad_span(Span)
  | bad_blank
  | negative_count(Int)
  | not_a_gap(Int)
  | rows_differ(Int)
  | too_wide

Problem is Shown {
  fn text(self) -> Text {
    match self {
      :no_such_row(name) => "there's no row named {name}"
      :duplicate_row(name) => "there's already a row named {name}"
      :no_such_position(position) => "the row has no item at position {position}"
      :no_such_column(column) => "there's no column {column}"
      :bad_span(span) => "the span {span.start}..{span.end} runs backward or is out of range"
      :bad_blank => "a blank has to equal itself, so it can't be a NaN or hold one"
      :negative_count(count) => "a count can't be negative, but it's {count}"
      :not_a_gap(column) => "the row has an item in column {column}"
      :rows_differ(position) => "the two copies of the common row differ at position {position}"
      :too_wide => "an alignment can't have more than {max_width} columns"
    }
  }
}

// An alignment's copies share its items, so each only has its own names and gaps. Code counts a
// row's items by `layout.size`, which equals `items.size` and doesn't have to follow the pointer.
type Row<T: Owned> { items: Frozen<List<T>>, layout: Layout }

Row is Equal

// The width is only stored here, and a row is blank from its last item to that edge. So all rows
// have the same number of columns, as long as their items are inside it.
pub type Alignment<T: Owned> { pub readonly width: Size, rows: Map<Text, Row<T>> }
  claim every _, row in @rows {
    row.layout.size == row.items.size and row.layout.fits(@width)
  }

// Equal alignments have the same width, and the same items in the same columns under each name. The
// order of their rows doesn't matter.
Alignment is Equal

// Returns an alignment with no rows and no columns.
pub fn Alignment.new() -> Alignment<T> {
  claim result.width == 0 and result.names().is_empty()

  Alignment { width: 0, rows: Map() }
}

// Returns the rows' names, in the order that they were added.
pub fn Alignment.names(self) -> List<Text> { @rows.keys() }

// Says whether there's a row with this name.
pub fn Alignment.has(self, name: Str) -> Bool {
  claim result == any other, _ in @rows { other == name }

  @rows.has(name)
}

pub fn Alignment.all_columns(self) -> Span { Span(0, @width) }

// Code looks up a row by this, even one that `members` has just checked, where it can't fail.
// `@rows[name]` would be a guard, and an importer's release has to prove each guard again for its
// own items, with fewer claims to go on. That has failed where every proof here passed, and only
// the scripts that release an importing program show it.
fn Alignment.row(self, name: Str) -> edit Row<T> fails Problem {
  @rows.get(name) else fail Problem.no_such_row(name)
}

// Returns each of a group's names once.
fn Alignment.members(self, group: [Str]) -> Set<Str> fails Problem {
  from group
  claim succeeds == @has_all(group)
  claim if fails problem {
    problem is :no_such_row(bad) and group.has(bad) and not @has(bad)
  }

  claim if succeeds {
    every name: Str { result.has(name) == group.has(name) }
  }

  for name in group {
    if not @has(name) { fail Problem.no_such_row(name) }
  }

  Set.of(group)
}

fn Alignment.check_column(self, column: Int) {
  if not (0 <= column < @width) { fail Problem.no_such_column(column) }
}

// A run of gaps can start at any column, or just after the last one.
fn check_run(column: Int, count: Int, width: Size) {
  if not (0 <= column <= width) { fail Problem.no_such_column(column) }
  if count < 0 { fail Problem.negative_count(count) }
}

// Other claims are written in terms of these two, so each has its own to hold its meaning.

pub fn Span.has(self, index: Int) -> Bool {
  claim result == not (index < @start or index >= @end)

  @start <= index < @end
}

fn Span.is_within(self, size: Int) -> Bool {
  claim result == not (@start < 0 or @end < @start or size < @end)

  0 <= @start <= @end <= size
}

fn Span.check_within(self, size: Int) {
  if not @is_within(size) { fail Problem.bad_span(self) }
}
