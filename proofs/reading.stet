// Lemmas for the claims in reading.stet, about listing a layout's runs of gaps.

part of alignment

// These are a layout's runs, and then any columns that are left after its last item.
spec fn are_runs(gaps: [Span], placed: Layout, width: Int) -> Bool {
  placed.fits(width)
    and gaps.size == placed.run_count() + (if placed.end() < width { 1 } else { 0 })
    and every index, gap in gaps {
      gap.start == placed.run_start(index)
        and gap.end == if index < placed.run_count() { placed.run_end(index) } else { width }
    }
}

proof fn adds_up_runs(gaps: [Span], placed: Layout, width: Size, count: Int) {
  require are_runs(gaps, placed, width), 0 <= count <= placed.run_count()
  claim total_size(gaps[..count]) == placed.run_total(count)

  if count > 0 { adds_up_runs(gaps, placed, width, count - 1) }
}

// The first `count` runs hold all the gaps before an item, unless they end too soon.
proof fn adds_up_runs_before(gaps: [Span], placed: Layout, width: Size, position: Int, count: Int) {
  require are_runs(gaps, placed, width), 0 <= position < placed.size, 0 <= count <= gaps.size
  claim size_before(gaps[..count], placed.column(position))
    == min(placed.run_total(min(count, placed.run_count())), placed.column(position) - position)

  if count > 0 {
    adds_up_runs_before(gaps, placed, width, position, count - 1)
  }
}

proof fn lists_every_gap(gaps: [Span], placed: Layout, width: Size) {
  require are_runs(gaps, placed, width)
  claim every column in 0..width { covers(gaps, column) == placed.is_gap(column) } by {
    if column < placed.end() { layout.gaps_are_in_runs(placed, column) }
  }

  claim are_whole_runs(gaps, width)
  claim can_go_among(gaps, placed.size) by {
    prove every index in 0..gaps.size { is_placeable(gaps, index, placed.size) } by {
      adds_up_runs(gaps, placed, width, index)
    }
  }

  claim placed.size + total_size(gaps) == width
  claim every position in 0..placed.size {
    placed.column(position) == position + size_before(gaps, placed.column(position))
  } by {
    adds_up_runs_before(gaps, placed, width, position, gaps.size)
  }
}
