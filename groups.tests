import ./alignment { Alignment, Span, max_width }
import ./tests/helpers { aligned, picture, widest }

test "a gap opens once in each of a group's rows, however they're listed" {
  var rows = aligned("a=ACGT-- b=AC-TA- c=ACGTAC")
  rows.open_group_gap(each<[Str]>(["a", "b"], ["b", "a", "b"]), 2, 2)
  expect picture(rows) == "a=AC--GT- b=AC---TA c=ACGTAC-"
}

test "a group's gap is one column by default, and can follow the last column" {
  var rows = aligned("a=AC- b=A--")
  rows.open_group_gap(rows.names(), 0)
  expect picture(rows) == "a=-AC b=-A-"
  rows.open_group_gap(["a", "b"], 3, 2)
  expect picture(rows) == "a=-AC-- b=-A---"
}

test "opening a gap in the empty group changes nothing" {
  var rows = aligned("a=ACGT-- b=AC-TA- c=ACGTAC")
  rows.open_group_gap([], 6, each(2, Int.max_value()))
  expect picture(rows) == "a=ACGT-- b=AC-TA- c=ACGTAC"
}

test "a group's gap isn't opened if a name, the column or the count is bad" {
  var rows = aligned("a=ACGT-- b=AC-TA- c=ACGTAC")
  expect rows.open_group_gap(["a", "z"], 2, 2) fails :no_such_row("z")
  group = each<[Str]>(["a", "b"], [])
  column = each(-1, 7)
  expect rows.open_group_gap(group, column) fails :no_such_column(column)
  expect rows.open_group_gap(group, 2, -1) fails :negative_count(-1)
  expect picture(rows) == "a=ACGT-- b=AC-TA- c=ACGTAC"
}

test "a gap that's too wide for one of a group's rows opens in none" {
  var rows = widest()
  expect rows.open_group_gap(["b", "a"], 1, each(1, Int.max_value())) fails :too_wide
  expect rows.column_of("b", 1) == 1 and rows == widest()

  // It only just fits in b, so it mustn't be counted twice.
  rows.open_group_gap(["b", "b"], 1, max_width - 2)
  expect rows.column_of("b", 1) == max_width - 1 and rows.width == max_width
}

test "a gap closes once in each of a group's rows, and the width stays" {
  var rows = aligned("a=A--CG b=A-TCG c=ACTCG")
  rows.close_group_gap(each<[Str]>(["a", "b"], ["b", "a", "b"]), 1)
  expect picture(rows) == "a=A-CG- b=ATCG- c=ACTCG"
}

test "a close that's blocked names the group's leftmost item there, and closes no row" {
  var rows = aligned("a=A--CG b=A-TCG c=ACTCG")
  group = each<[Str]>(["a", "b"], ["b", "a"])
  expect rows.close_group_gap(group, 1, each(2, 3)) fails :not_a_gap(2)
  expect picture(rows) == "a=A--CG b=A-TCG c=ACTCG"
}

test "closing a gap in the empty group changes nothing" {
  var rows = aligned("a=A--CG b=A-TCG")
  rows.close_group_gap([], 0, 5)
  expect picture(rows) == "a=A--CG b=A-TCG"
}

test "a group's gap isn't closed if a name, the column or the count is bad" {
  var rows = aligned("a=A--C- b=A-T--")
  expect rows.close_group_gap(["a", "z"], 1) fails :no_such_row("z")
  group = each<[Str]>(["a", "b"], [])
  column = each(-1, 6)
  expect rows.close_group_gap(group, column) fails :no_such_column(column)
  expect rows.close_group_gap(group, 1, -1) fails :negative_count(-1)
  expect rows.close_group_gap(group, 4, each(2, Int.max_value())) fails :no_such_column(5)
  expect picture(rows) == "a=A--C- b=A-T--"
}

test "a group's gap can be closed across 2^56 columns" {
  var rows = widest()
  rows.close_group_gap(["a", "b"], 2, max_width - 3)
  expect picture(rows.slice(Span(0, 4))) == "a=A-C- b=AC--" and rows.width == max_width
}

test "a group's block slides as one, and other rows don't stop it" {
  var rows = aligned("a=AC---G b=AC--TG c=ATTCTG")
  group = each<[Str]>(["a", "b"], ["b", "a", "b"])
  expect rows.slide_group(group, Span(1, 2), each(9, Int.max_value())) == 2
  expect picture(rows) == "a=A--C-G b=A--CTG c=ATTCTG"
  expect rows.slide_group(group, Span(3, 4), -2) == -2
  expect picture(rows) == "a=AC---G b=AC--TG c=ATTCTG"
}

test "a row of the group stops a slide even if it has nothing in the block" {
  var rows = aligned("a=AC---G b=A--T-G")
  expect rows.slide_group(["a", "b"], Span(1, 2), 3) == 1
  expect picture(rows) == "a=A-C--G b=A--T-G"

  rows = aligned("a=AC---G b=A--T-G")
  expect rows.slide_group(["a"], Span(1, 2), 3) == 3
  expect picture(rows) == "a=A---CG b=A--T-G"
}

test "blank columns at a span's ends aren't part of the block" {
  var rows = aligned("a=--AC-- b=---C--")
  expect rows.slide_group(["a", "b"], Span(0, 6), each(-9, Int.min_value())) == -2
  expect picture(rows) == "a=AC---- b=-C----"
  expect rows.slide_group(["a", "b"], Span(0, 6), 9) == 4
  expect picture(rows) == "a=----AC b=-----C"
}

test "a group's block with no items goes nowhere" {
  var rows = aligned("a=--AC-- b=---C--")
  distance = each(Int.min_value(), -1, 1, Int.max_value())
  expect rows.slide_group(["a", "b"], each(Span(0, 2), Span(3, 3), Span(4, 6)), distance) == 0
  expect rows.slide_group([], Span(0, 6), distance) == 0
  expect picture(rows) == "a=--AC-- b=---C--"
}

test "a group's slide is refused if a name or the span is bad" {
  var rows = aligned("a=--AC-- b=---C--")
  expect rows.slide_group(["a", "z"], Span(0, 6), 1) fails :no_such_row("z")
  columns = each(Span(0, 7), Span(-1, 3), Span(3, 2))
  expect rows.slide_group(each<[Str]>(["a", "b"], []), columns, 1) fails :bad_span(columns)
  expect picture(rows) == "a=--AC-- b=---C--"
}

test "a group's block can slide across 2^56 columns" {
  var rows = widest()
  expect rows.slide_group(["a", "b"], Span(0, 2), Int.max_value()) == max_width - 3
  expect picture(rows.slice(Span(max_width - 4, max_width))) == "a=-A-C b=-AC-"
}
