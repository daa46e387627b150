// Lemmas for the claims in alignment.stet and its parts.

part of alignment

// Dropping a key's entry from a map drops that key from its keys.
proof fn filters_by_key<V>(entries: [MapEntry<Text, V>], name: Str) {
  claim entries.filter(entry => entry.key != name).map(entry => entry.key)
    == entries.map(entry => entry.key).filter(other => other != name)
}

// These are as many of a layout's runs as have been listed so far.
spec fn are_first_runs(gaps: [Span], placed: Layout) -> Bool {
  every index, gap in gaps {
    gap.start == placed.run_start(index) and gap.end == placed.run_end(index)
  }
}

// These are a layout's runs, and then any columns that are left after its last item.
spec fn are_runs(gaps: [Span], placed: Layout, width: Int) -> Bool {
  placed.fits(width)
    and gaps.size == placed.run_count() + (if placed.end() < width { 1 } else { 0 })
    and every index, gap in gaps {
      gap.start == placed.run_start(index)
        and gap.end == if index < placed.run_count() { placed.run_end(index) } else { width }
    }
}

proof fn adds_up_runs(gaps: [Span], placed: Layout, width: Size, count: Int) {
  require are_runs(gaps, placed, width), 0 <= count <= placed.run_count()
  claim total_size(gaps[..count]) == placed.run_total(count)

  if count > 0 { adds_up_runs(gaps, placed, width, count - 1) }
}

// The first `count` runs hold all the gaps before an item, unless they end too soon.
proof fn adds_up_runs_before(gaps: [Span], placed: Layout, width: Size, position: Int, count: Int) {
  require are_runs(gaps, placed, width), 0 <= position < placed.size, 0 <= count <= gaps.size
  claim size_before(gaps[..count], placed.column(position))
    == min(placed.run_total(min(count, placed.run_count())), placed.column(position) - position)

  if count > 0 {
    adds_up_runs_before(gaps, placed, width, position, count - 1)
  }
}

proof fn lists_every_gap(gaps: [Span], placed: Layout, width: Size) {
  require are_runs(gaps, placed, width)
  claim every column in 0..width { covers(gaps, column) == placed.is_gap(column) } by {
    if column < placed.end() { layout.gaps_are_in_runs(placed, column) }
  }

  claim every index, gap in gaps {
    (gaps.get(index - 1)?.end else -1) < gap.start < gap.end <= width
  }

  claim every index in 0..gaps.size { is_placeable(gaps, index, placed.size) } by {
    adds_up_runs(gaps, placed, width, index)
  }

  claim placed.size + total_size(gaps) == width
  claim every position in 0..placed.size {
    placed.column(position) == position + size_before(gaps, placed.column(position))
  } by {
    adds_up_runs_before(gaps, placed, width, position, gaps.size)
  }
}

// `==` goes by what can be read of two alignments, and not by the edits that made them.
pub proof fn equals_by_looks(a: Alignment<Int>, b: Alignment<Int>) {
  claim (a == b) == a.looks_like(b)

  if a.looks_like(b) {
    prove every name, row in a.rows {
      b.has(name) and identical(row.layout, b.rows[name].layout)
    } by {
      layout.columns_decide_runs(row.layout, b.rows[name].layout)
    }
  }
}

// A row's gaps say how many items it has, and where they are.
pub proof fn gaps_place_items(a: Alignment<Int>, b: Alignment<Int>, name: Str) {
  require a.rows.has(name), b.rows.has(name), a.width == b.width
  require every column in 0..a.width { a.is_gap(name, column) == b.is_gap(name, column) }
  claim a.size_of(name) == b.size_of(name)
  claim every position in 0..a.size_of(name) {
    a.where_is(name, position) == b.where_is(name, position)
  }

  layout.gaps_decide_size(a.rows[name].layout, b.rows[name].layout, a.width)
  layout.gaps_decide_columns(a.rows[name].layout, b.rows[name].layout, a.width, a.size_of(name))
}
