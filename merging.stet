// Merges two sets of columns, given one row that's laid out in both.
//
// A Layout can place columns as well as items. A *map* is a layout whose positions are an
// alignment's old columns, and whose columns are the new ones.

import ./layout { Layout, max_width }

pub data Merged { left: Layout, right: Layout, width: Size }

// Returns a map for each side. The two columns that hold an item of the row become one. Every other
// column stays apart, and between two items the left side's come first.
pub fn merge(left: Layout, left_width: Size, right: Layout, right_width: Size) -> Merged {
  proved require left.size == right.size, left.fits(left_width), right.fits(right_width)
  proved require left_width + right_width - left.size <= max_width
  claim result.width == left_width + right_width - left.size
  claim result.left.size == left_width and result.right.size == right_width
  claim result.joins_just(left, right, left.size)
  claim every position in 0..=left.size { result.has_left_first(left, right, position) }

  var merged = Merged { left: Layout.solid(0), right: Layout.solid(0), width: 0 }
  var position: Size = 0
  loop {
    invariant merged.left.size == left.gap_start(position)
    invariant merged.right.size == right.gap_start(position)
    invariant merged.width == merged.left.size + merged.right.size - position
    invariant merged.joins_just(left, right, position)
    invariant every done in 0..position { merged.has_left_first(left, right, done) }
    decreases left.size - position

    left_gaps = left.gap_before(position, left_width)
    right_gaps = right.gap_before(position, right_width)
    merged.left.push(merged.width, left_gaps)
    merged.right.push(merged.width + left_gaps, right_gaps)
    merged.width += left_gaps + right_gaps
    prove merged.joins_just(left, right, position)
    if position == left.size { return merged }

    count = min(left.stretch_size(position), right.stretch_size(position))
    merged.left.push(merged.width, count)
    merged.right.push(merged.width, count)
    merged.width += count
    position += count
  }
}

// The maps bring together the columns of each of the row's first `size` items, and no others.
pub spec fn Merged.joins_just(self, left: Layout, right: Layout, size: Int) -> Bool {
  @left.fits(@width)
    and @right.fits(@width)
    and (every position in 0..size {
      @left.column(left.column(position)) == @right.column(right.column(position))
    })
    and every a in 0..@left.size {
      every b in 0..@right.size {
        if @left.column(a) == @right.column(b) {
          position = a + b - @left.column(a)
          0 <= position < size and left.column(position) == a and right.column(position) == b
        }
      }
    }
}

// The left side's columns before an item of the row all precede those that the right side has after
// the item before it. The position after the row's last item stands for the edge.
pub spec fn Merged.has_left_first(self, left: Layout, right: Layout, position: Int) -> Bool {
  end = if position == left.size { @left.size } else { left.column(position) }
  every a in 0..end {
    every b in right.gap_start(position)..@right.size { @left.column(a) < @right.column(b) }
  }
}
