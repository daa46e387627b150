// Times each call on 20 rows of 5 million bases, about the size of a bacterium's genome, with a gap
// after every 50 bases or so.

import alignment { Alignment, Span }
import random

const row_count = 20
const row_size = 5_000_000

fn genomes(prefix: Str, seed: u64) -> Alignment<u8> {
  var rng = random.new(seed), rows = Alignment<u8>.new()
  for row in 0..row_count {
    var gaps = List<Span>(), column = 0
    for _ in 0..row_size / 51 {
      start = column + 40 + rng.below(21)
      column = start + 1 + rng.below(9)
      gaps.push(Span(start, column))
    }

    name = if row == 0 { "reference" } else { "{prefix}{row}" }
    rows.add_row(name, List.filled_by(row_size, at => "ACGT"[at % 4]), gaps)
  }

  rows
}

// The results are added up and printed, so that the compiler can't drop the work.
fn time<E>(title: Str, calls: Int, call: fn() -> Int fails E) fails E {
  start = Clock.monotonic()
  var total = 0
  for _ in 0..calls { total += call() }
  nanoseconds = (Clock.monotonic() - start).micros() * 1000 / calls
  Console.print("{title.pad_end(22)}{nanoseconds.with_commas().pad_start(14)} ns  ({total})")
}

fn main() {
  var rng = random.new(1), rows = genomes("a", 2)
  other = genomes("b", 3)

  time("carry", 1_000_000, () => Int(rows.carry("a1", rng.below(row_size), "a2") is :item(_)))
  time("carry_span", 1_000_000, () => {
    start = rng.below(row_size - 1000)
    rows.carry_span("a1", Span(start, start + 1000), "a2").end
  })

  time("column", 100_000, () => rows.column(rng.below(rows.width)).count(cell => cell is none))
  time("padded, a whole row", 10, () => rows.padded("a1", rows.all_columns(), '-').size)
  time("open_gap and close_gap", 1000, () => {
    column = rng.below(rows.width)
    rows.open_gap("a1", column, 3)
    rows.close_gap("a1", column, 3)
    column
  })

  // Each block starts after a gap, so that it has somewhere to go.
  gaps = rows.gaps("a2")
  time("slide", 1000, () => {
    start = rows.positions_in("a2", gaps[rng.below(gaps.size - 1)]).end
    rows.slide("a2", Span(start, start + 10), -5)
  })

  var copies = List<Alignment<u8>>()
  time("keep a copy", 10, () => {
    copies.push(rows)
    copies.size
  })

  // With no copy left, a cut has the items to itself.
  copies.clear()
  time("join", 1, () => rows.join(other, "reference").width)
  time("cut", 10, () => rows.cut(Span(1000, 2000)).width)

  group = rows.names()
  time("group open and close", 100, () => {
    column = rng.below(rows.width)
    rows.open_group_gap(group, column, 3)
    rows.close_group_gap(group, column, 3)
    column
  })

  // This gap gives the block somewhere to go.
  rows.open_group_gap(group, 1000, 100)
  time("slide_group", 100, () => rows.slide_group(group, Span(1000, 2000), -1))
  time("blank_columns", 10, () => rows.blank_columns(group).size)

  // These rows all have the same gaps, so each of their runs is packed away or dropped.
  var family = Alignment<u8>.new()
  for name in group { family.add_row(name, rows.items("a1"), rows.gaps("a1")) }
  var ragged = copy family
  time("pack, 1000 columns", 100, () => {
    start = rng.below(ragged.width - 1000)
    ragged.pack_group(group, Span(start, start + 1000), :left)
    start
  })

  time("pack, the whole width", 1, () => {
    ragged.pack_group(group, ragged.all_columns(), :right)
    ragged.column_of("a1", 0)
  })

  time("drop_blank_columns", 1, () => family.drop_blank_columns(family.all_columns()).size)
}
