// Lemmas about layout.stet, most of which say how a layout's runs and columns decide each other.

part of layout

// Items keep their order, and no two share a column.
pub proof fn stays_in_order(layout: Layout, first: Int, second: Int) {
  about layout.column(first), layout.column(second)
  claim if first <= second {
    layout.column(second) - layout.column(first) >= second - first
  }
}

// Up to the last item, the gaps are just the columns that are in a run.
pub proof fn gaps_are_in_runs(layout: Layout, column: Int) {
  require 0 <= column < layout.end()
  claim layout.is_gap(column) == any index in 0..layout.run_count() {
    layout.run_start(index) <= column < layout.run_end(index)
  }

  next = layout.runs.find_where(run => column < run.position + run.total) else layout.runs.size
  position = column - layout.run_total(next)
  if position < layout.run_position(next) {
    prove 0 <= position < layout.size and layout.column(position) == column
  } else {
    // A column that the items before the next run don't reach is inside that run.
    prove next < layout.run_count() and layout.run_start(next) <= column < layout.run_end(next)
  }
}

// Layouts with the same gaps have their first `count` items in the same columns.
pub proof fn gaps_decide_columns(a: Layout, b: Layout, width: Size, count: Int) {
  require 0 <= count <= min(a.size, b.size), a.fits(width), b.fits(width)
  require every column in 0..width { a.is_gap(column) == b.is_gap(column) }
  claim every position in 0..count { a.column(position) == b.column(position) }

  if count > 0 {
    gaps_decide_columns(a, b, width, count - 1)
    prove not a.is_gap(b.column(count - 1)) and not b.is_gap(a.column(count - 1))
  }
}

// Layouts with the same gaps have the same number of items.
pub proof fn gaps_decide_size(a: Layout, b: Layout, width: Size) {
  require a.fits(width), b.fits(width)
  require every column in 0..width { a.is_gap(column) == b.is_gap(column) }
  claim a.size == b.size

  count = min(a.size, b.size)
  gaps_decide_columns(a, b, width, count)
  if count < a.size { prove not a.is_gap(a.column(count)) }
  if count < b.size { prove not b.is_gap(b.column(count)) }
}

// There's only one way to store a set of columns, however it came about.
pub proof fn columns_decide_runs(a: Layout, b: Layout) {
  require has_same_columns(a, b)
  claim identical(a, b)

  // Going one run further shows that neither has more runs than the other.
  shared_runs = min(a.runs.size, b.runs.size)
  first_runs_agree(a, b, shared_runs + 1)
}

proof fn first_runs_agree(a: Layout, b: Layout, count: Int) {
  require has_same_columns(a, b), count >= 0
  claim every index in 0..count { a.runs.get(index) == b.runs.get(index) }

  if count > 0 {
    first_runs_agree(a, b, count - 1)
    position = min(a.run_position(count - 1), b.run_position(count - 1))
    prove position == a.size or a.column(position) == b.column(position)
  }
}

spec fn has_same_columns(a: Layout, b: Layout) -> Bool {
  a.size == b.size and every position in 0..a.size { a.column(position) == b.column(position) }
}
