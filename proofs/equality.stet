// Lemmas about when two alignments are equal, for the laws in proved.stet and for importers.

part of alignment

// `==` goes by what can be read of two alignments, and not by the edits that made them.
pub proof fn equals_by_looks(a: Alignment<Int>, b: Alignment<Int>) {
  claim (a == b) == a.looks_like(b)

  if a.looks_like(b) {
    prove every name, row in a.rows {
      b.has(name) and identical(row.layout, b.rows[name].layout)
    } by {
      layout.columns_decide_runs(row.layout, b.rows[name].layout)
    }
  }
}

// A row's gaps say how many items it has, and where they are.
pub proof fn gaps_place_items(a: Alignment<Int>, b: Alignment<Int>, name: Str) {
  require a.rows.has(name), b.rows.has(name), a.width == b.width
  require every column in 0..a.width { a.is_gap(name, column) == b.is_gap(name, column) }
  claim a.size_of(name) == b.size_of(name)
  claim every position in 0..a.size_of(name) {
    a.where_is(name, position) == b.where_is(name, position)
  }

  layout.gaps_decide_size(a.rows[name].layout, b.rows[name].layout, a.width)
  layout.gaps_decide_columns(a.rows[name].layout, b.rows[name].layout, a.width, a.size_of(name))
}
