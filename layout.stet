// Says which column each of a row's items is in, without knowing what the items are.
//
// Only the gaps are stored, as runs. The gaps after the last item aren't stored at all, since they
// reach to the alignment's edge, wherever that is.
//
// A *stretch* is some items that are side by side, with no gap among them. A *block* is what a
// slide moves, and may have gaps inside it.

part proofs/layout

// The largest Size. Columns are numbered below it, so sums of a few of them can't overflow.
pub const max_width = 1 << 56

// A run of gaps that ends just before the item at `position`. `total` counts the gaps in this run
// and all earlier ones, so that a binary search can find an item by its position or by its column.
type Run { position: Size, total: Size }

// No run is empty and no two touch, so layouts that look the same are equal.
pub type Layout { pub readonly size: Size, runs: List<Run> }
  claim is_rising(@runs)
  claim every run in @runs {
    run.position < @size and run.total > 0 and @size + run.total <= max_width
  }

Run is Equal
Layout is Equal

// Returns a layout of `size` items with no gaps between them.
pub fn Layout.solid(size: Size) -> Layout {
  claim result.size == size
  claim every position in 0..size { result.column(position) == position }

  Layout { size, runs: [] }
}

pub fn Layout.column_of(self, position: Int) -> Size {
  require 0 <= position < @size
  claim result == @column(position)

  position + total_before(@runs, runs_up_to(@runs, position))
}

// Returns the column that follows the last item, or 0 if there are no items.
pub fn Layout.end(self) -> Size {
  claim result == @gap_start(@size)
  claim every position in 0..@size { @column(position) < result }

  @size + total_before(@runs, @runs.size)
}

// Counts the items to the left of a column.
pub fn Layout.items_before(self, column: Size) -> Size {
  claim result <= @size
  claim every position in 0..@size { (position < result) == (@column(position) < column) }

  next = @runs.partition_point(run => run.position + run.total <= column)
  min(column - total_before(@runs, next), @runs.get(next)?.position else @size)
}

// Counts the gaps just before the item at a position. For the position after the last item, it
// counts those that are left in a row of `width` columns.
pub fn Layout.gap_before(self, position: Size, width: Size) -> Size {
  require position <= @size
  proved require @fits(width)
  claim @gap_start(position) + result == if position == @size { width } else { @column(position) }

  if position == @size { return width - @end() }
  @column_of(position) - if position == 0 { 0 } else { @column_of(position - 1) + 1 }
}

// Counts the items from a position to the end of its stretch.
pub fn Layout.stretch_size(self, first: Size) -> Size {
  require first < @size
  claim 1 <= result <= @size - first
  claim every position in first..first + result {
    @column(position) == @column(first) + position - first
  }

  claim first + result == @size or @column(first + result) > @column(first) + result

  (@runs.get(runs_up_to(@runs, first))?.position else @size) - first
}

// Calls `visit` with the start and end columns of each run of gaps, from left to right.
pub fn Layout.each_gap(self, visit: fn(Int, Int)) {
  for index, run in @runs {
    visit(run.position + total_before(@runs, index), run.position + run.total)
  }
}

// Adds `count` items after the last one, side by side, with the first of them in `column`.
pub fn Layout.push(edit self, column: Size, count: Size) {
  proved require column >= @gap_start(@size), column + count <= max_width
  claim @size == old @size + count
  claim every position in 0..@size {
    @column(position)
      == if position < old @size {
        (old self).column(position)
      } else {
        column + position - old @size
      }
  }

  claim every other in 0..max_width {
    @is_gap(other) == ((old self).is_gap(other) and not (column <= other < column + count))
  } by {
    prove if column <= other < column + count { @column(old @size + other - column) == other }
  }

  if count > 0 and column > @end() { @runs.push(Run { position: @size, total: column - @size }) }
  @size += count
}

// Adds the items that are at start..end in another layout, each `distance` from its column there.
pub fn Layout.append(edit self, source: Layout, start: Size, end: Size, distance: Int) {
  proved require start <= end <= source.size
  proved require if start < end {
    @fits(source.column(start) + distance) and source.column(end - 1) + distance < max_width
  }

  claim @size == old @size + end - start
  claim every position in 0..@size {
    @column(position)
      == if position < old @size {
        (old self).column(position)
      } else {
        source.column(start + position - old @size) + distance
      }
  }

  if start == end { return }
  renumbering = @size - start
  @push(source.column_of(start) + distance, end - start)
  for run in source.runs[runs_up_to(source.runs, start)..runs_up_to(source.runs, end - 1)] {
    @runs.push(Run {
      position: run.position + renumbering,
      total: run.total + distance - renumbering,
    })
  }
}

// Returns this layout with each column moved to where `map` puts that position.
pub fn Layout.spread(self, map: Layout) -> Layout {
  proved require @fits(map.size)
  claim result.size == @size and result.fits(map.gap_start(map.size))
  claim every position in 0..@size { result.column(position) == map.column(@column(position)) }

  var moved = Layout.solid(0)
  while moved.size < @size {
    invariant every position in 0..moved.size {
      moved.column(position) == map.column(@column(position))
    }

    decreases @size - moved.size

    column = @column_of(moved.size)
    moved.push(map.column_of(column), min(@stretch_size(moved.size), map.stretch_size(column)))
  }

  moved
}

// The reverse of `spread`. Returns this layout without the columns where `map` has gaps, none of
// which may hold an item here.
pub fn Layout.gather(self, map: Layout) -> Layout {
  proved require every position in 0..@size { not map.is_gap(@column(position)) }
  claim result.size == @size and result.fits(map.size)
  claim every position in 0..@size { map.column(result.column(position)) == @column(position) }

  var moved = Layout.solid(0)
  while moved.size < @size {
    invariant every position in 0..moved.size {
      map.column(moved.column(position)) == @column(position)
    }

    decreases @size - moved.size

    column = @column_of(moved.size)
    target = map.items_before(column)

    // The column isn't one of the map's gaps, so the map has a position there.
    prove target < map.size and map.column(target) == column
    count = @stretch_size(moved.size)

    // Nor does the map have a gap inside this stretch, so all of it moves together.
    spec reach = map.stretch_size(target)
    prove count <= reach by {
      if reach < count {
        prove @column(moved.size + reach) == column + reach, map.is_gap(column + reach)
      }
    }

    moved.push(target, count)
  }

  moved
}

// Moves the items from a position on, by making the gap before them longer or shorter.
pub fn Layout.shift_from(edit self, first: Size, distance: Int) {
  proved require first <= @size
  proved require if first < @size {
    @column(first) + distance >= @gap_start(first) and @fits(max_width - distance)
  }

  claim @size == old @size
  claim every position in 0..@size {
    @column(position) == (old self).column(position) + if position < first { 0 } else { distance }
  }

  if first == @size { return }
  index = runs_up_to(@runs, first - 1)
  earlier = total_before(@runs, index)
  if @runs.get(index)?.position != first {
    @runs.insert(index, Run { position: first, total: earlier })
  }

  for edit run in @runs[index..] { run.total += distance }
  if @runs[index].total == earlier { @runs.remove(index) }
}

// Counts the runs that are to the left of the item at a position.
fn runs_up_to(runs: [Run], position: Int) -> Size {
  proved require is_rising(runs)
  claim result <= runs.size
  claim every index, run in runs { (index < result) == (run.position <= position) }

  runs.partition_point(run => run.position <= position)
}

// Counts the gaps in the runs before an index.
fn total_before(runs: [Run], index: Size) -> Size {
  require index <= runs.size

  if index == 0 { 0 } else { runs[index - 1].total }
}

// The column of the item at a position. All of the package's claims are in terms of this.
pub spec fn Layout.column(self, position: Int) -> Int { position + gaps_before(@runs, position) }

// No item is in the column.
pub spec fn Layout.is_gap(self, column: Int) -> Bool {
  every position in 0..@size { @column(position) != column }
}

// All the items are in the first `width` columns.
pub spec fn Layout.fits(self, width: Int) -> Bool { @gap_start(@size) <= width }

// The first column after the item that precedes a position.
pub spec fn Layout.gap_start(self, position: Int) -> Int {
  if position == 0 { 0 } else { @column(position - 1) + 1 }
}

// The number of runs of gaps, leaving out any after the last item.
pub spec fn Layout.run_count(self) -> Int { @runs.size }

// The number of gaps in the runs before an index.
pub spec fn Layout.run_total(self, index: Int) -> Int { @runs.get(index - 1)?.total else 0 }

// The number of items to the left of a run.
pub spec fn Layout.run_position(self, index: Int) -> Int { @runs.get(index)?.position else @size }

// The first column of a run.
pub spec fn Layout.run_start(self, index: Int) -> Int { @run_position(index) + @run_total(index) }

// The column that follows a run.
pub spec fn Layout.run_end(self, index: Int) -> Int { @run_position(index) + @run_total(index + 1) }

spec fn gaps_before(runs: [Run], position: Int) -> Int {
  claim result >= 0
  claim every run in runs {
    if run.position <= position { run.total <= result }
  }

  claim result == 0 or any run in runs { run.position <= position and run.total == result }

  last = runs.last() else return 0
  earlier = gaps_before(runs[..runs.size - 1], position)
  if last.position <= position { max(earlier, last.total) } else { earlier }
}

spec fn is_rising(runs: [Run]) -> Bool {
  every j in 0..runs.size {
    every i in 0..j {
      runs[i].position < runs[j].position and runs[i].total < runs[j].total
    }
  }
}
