// Lemmas about how a layout's runs and its columns decide each other.

part of layout

// Up to the last item, the gaps are just the columns that are in a run.
pub proof fn gaps_are_in_runs(layout: Layout, column: Int) {
  require 0 <= column < layout.end()
  claim layout.is_gap(column) == any index in 0..layout.run_count() {
    layout.run_start(index) <= column < layout.run_end(index)
  }

  next = layout.runs.find_where(run => column < run.position + run.total) else layout.runs.size
  position = column - layout.run_total(next)
  if position < layout.run_position(next) {
    prove 0 <= position < layout.size and layout.column(position) == column
  } else {
    prove next < layout.run_count() and layout.run_start(next) <= column < layout.run_end(next)
  }
}
