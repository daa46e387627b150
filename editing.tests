import ./alignment { Span, max_width }
import ./tests/helpers { aligned, picture }

test "opening a gap uses the row's last gaps before it widens the alignment" {
  var rows = aligned("a=GATT b=GT--")
  rows.open_gap("b", 1)
  expect picture(rows) == "a=GATT b=G-T-"
  rows.open_gap("b", 2, 3)
  expect picture(rows) == "a=GATT-- b=G----T"
  expect rows.gaps("b") == [Span(1, 5)]
}

test "a gap can open before the first item and after the last" {
  var rows = aligned("a=GA b=G-")
  rows.open_gap("a", 0)
  rows.open_gap("b", 3, 2)
  expect picture(rows) == "a=-GA-- b=G----"
}

test "closing a gap pulls one row left, and keeps the width" {
  var rows = aligned("a=GATTA b=G---A")
  rows.close_gap("b", 2, 2)
  expect picture(rows) == "a=GATTA b=G-A--"
  rows.close_gap("b", 1)
  expect rows.gaps("b") == [Span(2, 5)]
}

test "closing a gap never removes an item" {
  var rows = aligned("a=G--A-")
  expect rows.close_gap("a", 1, 4) fails :not_a_gap(3)
  expect rows.close_gap("a", 0) fails :not_a_gap(0)
  expect picture(rows) == "a=G--A-"
}

test "a gap outside the alignment is refused" {
  var rows = aligned("a=G-A-")
  expect rows.open_gap("b", 0) fails :no_such_row("b")
  expect rows.open_gap("a", 5) fails :no_such_column(5)
  expect rows.open_gap("a", 1, -1) fails :negative_count(-1)
  expect rows.open_gap("a", 1, each(max_width - 2, Int.max_value())) fails :too_wide
  expect rows.close_gap("b", 1) fails :no_such_row("b")
  expect rows.close_gap("a", -1) fails :no_such_column(-1)
  expect rows.close_gap("a", 3, each(2, Int.max_value())) fails :no_such_column(4)
  expect picture(rows) == "a=G-A-"
}

test "a block slides into the gaps beside it, and keeps those inside it" {
  var rows = aligned("a=G--A-T---C b=GATTACAGAT")
  expect rows.slide("a", Span(1, 3), 2) == 2
  expect picture(rows) == "a=G----A-T-C b=GATTACAGAT"
  expect rows.slide("a", Span(1, 3), -3) == -3
  expect picture(rows) == "a=G-A-T----C b=GATTACAGAT"
}

test "a slide stops at the first item in its way" {
  var rows = aligned("a=G-A--T---")
  expect rows.slide("a", Span(1, 2), each(3, Int.max_value())) == 2
  expect picture(rows) == "a=G---AT---"
  expect rows.slide("a", Span(1, 2), 1) == 0
  expect rows.slide("a", Span(1, 2), Int.min_value()) == -3
  expect picture(rows) == "a=GA---T---"
}

test "a slide stops at the alignment's edge" {
  var rows = aligned("a=-GA--")
  expect rows.slide("a", Span(0, 2), 9) == 2 and picture(rows) == "a=---GA"
  expect rows.slide("a", Span(0, 2), -9) == -3 and picture(rows) == "a=GA---"
}

test "an empty block goes nowhere, and one outside the row is refused" {
  var rows = aligned("a=G--A")
  position = each(0..=2)
  distance = each(Int.min_value(), -6, -1, 0, 1, 6, Int.max_value())
  expect rows.slide("a", Span(position, position), distance) == 0
  expect rows.slide("b", Span(0, 1), 1) fails :no_such_row("b")
  expect rows.slide("a", Span(1, 3), -1) fails :bad_span(Span(1, 3))
  expect picture(rows) == "a=G--A"
}
