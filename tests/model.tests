// Runs generated edits on both an Alignment and a Grid, and compares all that can be read of them.

import alignment { Alignment, Problem, Side, Span }
import ./grid { Grid, blank, cells_of }

// In a row's shape, true is an item and false is a gap.
type Shape = List<Bool> where it.size <= 12
type RowIndex = Int where 0 <= it < 3
type Group = List<RowIndex> where it.size <= 4

// These reach a little outside what's allowed, so that refusals are compared too.
type Index = Int where -1 <= it <= 10
type Count = Int where -1 <= it <= 4
type NearSpan = Span where -1 <= it.start <= 10 and -2 <= it.end <= 14

// Each has the arguments of the call that it's named for.
type Step =
  | open_gap(RowIndex, Index, Count)
  | close_gap(RowIndex, Index, Count)
  | slide(RowIndex, NearSpan, Int)
  | cut(NearSpan)
  | open_group_gap(Group, Index, Count)
  | close_group_gap(Group, Index, Count)
  | slide_group(Group, NearSpan, Int)
  | pack_group(Group, NearSpan, Side)
  | drop_blank_columns(NearSpan)

type Answer = done | moved(Int) | piece(Grid) | dropped(List<Span>) | refused(Problem)

type Steps = List<Step> where it.size <= 30

type RowStep = add(RowIndex, Shape) | remove(RowIndex) | cut(NearSpan)
type RowSteps = List<RowStep> where it.size <= 30

// Each names one of three versions of an alignment. `keep` copies the first over the second.
type Version = Int where 0 <= it < 3
type VersionStep = keep(Version, Version) | change(Version, Step) | reverse_row(Version)
type VersionSteps = List<VersionStep> where it.size <= 20

test "edits agree with a plain grid" (shapes: [Shape; 3], steps: Steps) {
  var model = grid_of(shapes)
  var rows = alignment_of(model)
  expect_same(rows, model)
  for step in steps {
    take_step(edit rows, edit model, step)
    expect_same(rows, model)
  }

  expect_same_carries(rows, model)
}

test "rows come and go as in a plain grid" (steps: RowSteps) {
  var rows = Alignment<Int>.new(), model = Grid { rows: [], width: 0 }, names = List<Text>()
  for number, step in steps {
    match step {
      :add(row, shape) => {
        name = "{row}"
        cells = numbered(shape, number * 100)
        if names.has(name) {
          expect rows.add_padded(name, cells, blank) fails :duplicate_row(name)
        } else {
          rows.add_padded(name, cells, blank)
          names.push(name)
          model.rows.push(cells)
          model.fill_out()
        }
      }
      :remove(row) => {
        name = "{row}"
        if names.find(name) is some(index) {
          names.remove(index)
          expect rows.remove_row(name) == model.rows.remove(index).filter(cell => cell != blank)
        } else {
          expect rows.remove_row(name) fails :no_such_row(name)
        }
      }
      :cut(columns) => take_step(edit rows, edit model, :cut(columns))
    }

    expect rows.names() == names
    expect_same(rows, model)
  }
}

test "an alignment and its copies never change each other" (
  shapes: [Shape; 3],
  steps: VersionSteps,
) {
  var models = List.filled(3, grid_of(shapes))
  var versions = List.filled(3, alignment_of(models[0]))
  for step in steps {
    match step {
      :keep(source, target) => {
        versions[target] = versions[source]
        models[target] = models[source]
      }
      :change(version, change) => take_step(edit versions[version], edit models[version], change)

      // This edits the items that a removal returns, and the last row stays last.
      :reverse_row(version) => {
        var items = versions[version].remove_row("2")
        items.reverse()
        versions[version].add_row("2", items)
        edit model = models[version]
        model.rows[2] = model.rows[2].filter(cell => cell != blank).reversed()
        model.fill_out()
      }
    }

    for version, rows in versions { expect_same(rows, models[version]) }
  }
}

test "a group's blank columns agree with a plain grid" (shapes: [Shape; 3], group: Group) {
  model = grid_of(shapes)
  expect alignment_of(model).blank_columns(names_of(group))
    == model.blank_columns(group, Span(0, model.width))
}

test "a join agrees with a plain grid" (left: [Shape; 3], right: [Shape; 3]) {
  first = grid_of(left)
  var second = grid_of(right)

  // The common row gets the items that it has on the left, with the gaps of its shape on the right.
  var items = first.rows[0].filter(cell => cell != blank).reversed()
  second.rows[0] = right[0].map(is_item => if is_item { items.pop() else blank } else { blank })
  second.rows[0].extend(items.reversed())
  second.fill_out()

  var other = Alignment<Int>.new()
  for row, name in ["0", "3", "4"] { other.add_padded(name, second.rows[row], blank) }
  joined = alignment_of(first).join(other, "0")
  expect_same(joined, first.join(second))
  expect_same_carries(joined, first.join(second))
}

test "every short list of gaps is placed or refused as in a plain grid" {
  items = List.filled_by(each(0..=3), position => position)
  spans = List.filled_by(7, start => List.filled_by(7, end => Span(start - 1, end - 1))).join([])
  for first in spans {
    expect_same_row(items, [first])
    for second in spans {
      expect_same_row(items, [first, second])
      if cells_of(items, [first, second]) fails _ { continue }
      for third in spans { expect_same_row(items, [first, second, third]) }
    }
  }
}

// Generated rows seldom leave a whole group room to move, so this tries every small case.
test "every slide of two short rows agrees with a plain grid" {
  for_each_short_grid((model, columns) => {
    for distance in [-9, -1, 1, 9] {
      expect_same_step(model, :slide_group([0, 1], columns, distance))
      expect_same_step(model, :slide(0, columns, distance))
    }
  })
}

test "every cut of two short rows agrees with a plain grid" {
  for_each_short_grid((model, columns) => expect_same_step(model, :cut(columns)))
}

test "every pack of two short rows agrees with a plain grid, and a second changes nothing" {
  side = each(Side.all)
  for_each_short_grid((model, columns) => {
    expect_same_step(model, :pack_group([0, 1], columns, side))

    var rows = alignment_of(model)
    rows.pack_group(["0", "1"], columns, side)
    once = rows
    rows.pack_group(["0", "1"], columns, side)
    expect rows == once
    expect_same_carries(rows, model)
  })
}

test "every drop from two short rows agrees with a plain grid, and changes no carry" {
  for_each_short_grid((model, columns) => {
    expect_same_step(model, :drop_blank_columns(columns))

    var rows = alignment_of(model)
    rows.drop_blank_columns(columns)
    expect_same_carries(rows, model)
  })
}

// Visits every span of every grid that has two rows and four columns.
fn for_each_short_grid<E>(visit: fn(Grid, Span) fails E) fails E {
  for bits in 0..256 {
    model = grid_of([0, 4].map(first => List.filled_by(4, at => ((bits >> (first + at)) & 1) == 1)))
    for end in 0..=4 {
      for start in 0..=end { visit(model, Span(start, end)) }
    }
  }
}

fn expect_same_step(take model: Grid, step: Step) {
  var rows = alignment_of(model)
  take_step(edit rows, edit model, step)
  expect_same(rows, model)
}

fn expect_same_row(items: [Int], gaps: [Span]) {
  var rows = Alignment<Int>.new()
  cells = cells_of(items, gaps) catch problem {
    expect rows.add_row("0", items, gaps) fails problem
    return
  }

  rows.add_row("0", items, gaps)
  expect_same(rows, Grid { rows: [cells], width: cells.size })
}

// Makes a step's call on both, and expects the same answer or the same refusal.
fn take_step(edit rows: Alignment<Int>, edit model: Grid, step: Step) {
  answer = call_alignment(edit rows, step) catch problem { :refused(problem) }
  expected = call_grid(edit model, step) catch problem { :refused(problem) }
  expect answer == expected
}

fn call_alignment(edit rows: Alignment<Int>, step: Step) -> Answer fails Problem {
  match step {
    :open_gap(row, column, count) => rows.open_gap("{row}", column, count)
    :close_gap(row, column, count) => rows.close_gap("{row}", column, count)
    :slide(row, block, distance) => return :moved(rows.slide("{row}", block, distance))
    :cut(columns) => return :piece(checked_grid(rows.cut(columns)))
    :open_group_gap(group, column, count) => rows.open_group_gap(names_of(group), column, count)
    :close_group_gap(group, column, count) => rows.close_group_gap(names_of(group), column, count)
    :slide_group(group, columns, distance) =>
      return :moved(rows.slide_group(names_of(group), columns, distance))
    :pack_group(group, columns, side) => rows.pack_group(names_of(group), columns, side)
    :drop_blank_columns(columns) => return :dropped(rows.drop_blank_columns(columns))
  }

  :done
}

fn call_grid(edit model: Grid, step: Step) -> Answer fails Problem {
  match step {
    :open_gap(row, column, count) => model.open_gap(row, column, count)
    :close_gap(row, column, count) => model.close_gap(row, column, count)
    :slide(row, block, distance) => return :moved(model.slide(row, block, distance))
    :cut(columns) => return :piece(model.cut(columns))
    :open_group_gap(group, column, count) => model.open_group_gap(group, column, count)
    :close_group_gap(group, column, count) => model.close_group_gap(group, column, count)
    :slide_group(group, columns, distance) =>
      return :moved(model.slide_group(group, columns, distance))
    :pack_group(group, columns, side) => model.pack_group(group, columns, side)
    :drop_blank_columns(columns) => return :dropped(model.drop_blank_columns(columns))
  }

  :done
}

// No two items are equal, so one that's swapped for another is noticed.
fn numbered(shape: Shape, first: Int) -> List<Int> {
  List.filled_by(shape.size, at => if shape[at] { first + at } else { blank })
}

fn grid_of(shapes: [Shape]) -> Grid {
  var model = Grid { rows: [], width: 0 }
  for row, shape in shapes { model.rows.push(numbered(shape, row * 100)) }
  model.fill_out()
  model
}

// Each row is named for its index.
fn alignment_of(model: Grid) -> Alignment<Int> {
  var rows = Alignment<Int>.new()
  for row, cells in model.rows { rows.add_padded("{row}", cells, blank) }
  rows
}

fn names_of(group: [Int]) -> List<Text> { group.map(row => "{row}") }

fn expect_same(rows: Alignment<Int>, model: Grid) { expect checked_grid(rows) == model }

// Reads an alignment's cells, and checks that every other way of reading it agrees with them.
fn checked_grid(rows: Alignment<Int>) -> Grid {
  cells = rows.names().map(name => rows.padded(name, rows.all_columns(), blank))
  for column in 0..rows.width {
    expect rows.column(column).map(cell => cell else blank) == cells.map(row => row[column])
  }

  // The runs are as long as they can be, and rebuild the same rows.
  var rebuilt = Alignment<Int>.new()
  for row, name in rows.names() {
    gaps = rows.gaps(name)
    expect gaps.size == cells[row].chunks_by(cell => cell == blank).count(run => run[0] == blank)
    rebuilt.add_row(name, rows.items(name), gaps)
    expect rebuilt.padded(name, rebuilt.all_columns(), blank) == cells[row]
  }

  // With no rows, there's nothing to rebuild the width from.
  expect (rebuilt == rows) == (cells.size > 0 or rows.width == 0)
  Grid { rows: cells, width: rows.width }
}

fn expect_same_carries(rows: Alignment<Int>, model: Grid) {
  for source in 0..model.rows.size {
    taken = model.taken(source)
    target = (source + 1) % model.rows.size
    for position, column in taken {
      expect rows.carry("{source}", position, "{target}") == model.locate(target, column)
    }

    for end in 0..=taken.size {
      for start in 0..=end {
        span = Span(start, end)
        expect rows.carry_span("{source}", span, "{target}")
          == model.carry_span(source, span, target)
      }
    }
  }
}
