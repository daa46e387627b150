// Lemmas for the claims in joining.stet.

part of alignment

proof fn keeps_lined_up<T: Owned>(joined: Alignment<T>, side: Alignment<T>, map: Layout) {
  require joined.follows(side, map)
  claim joined.lines_up_as(side)
}

proof fn adds_no_meetings<T: Owned>(
  joined: Alignment<T>,
  common: Str,
  left: Alignment<T>,
  right: Alignment<T>,
  merged: Merged,
) {
  require left.rows.has(common), right.rows.has(common)
  require merged.left.size == left.width, merged.right.size == right.width
  require merged.joins_just(
    left.rows[common].layout,
    right.rows[common].layout,
    left.size_of(common),
  )
  require joined.follows(left, merged.left), joined.follows(right, merged.right)
  claim joined.meets_only_at(common, left, right)
}

proof fn puts_left_first<T: Owned>(
  joined: Alignment<T>,
  common: Str,
  left: Alignment<T>,
  right: Alignment<T>,
  merged: Merged,
) {
  require left.rows.has(common),
    right.rows.has(common),
    left.size_of(common) == right.size_of(common)
  require merged.left.size == left.width, merged.right.size == right.width
  require every position in 0..=left.size_of(common) {
    merged.has_left_first(left.rows[common].layout, right.rows[common].layout, position)
  }

  require joined.follows(left, merged.left), joined.follows(right, merged.right)
  claim joined.has_left_first(common, left, right)
}
