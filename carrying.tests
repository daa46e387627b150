import ./alignment { Span }
import ./tests/helpers { aligned }

test "a position carries to the item that it faces, or to the two around a gap" {
  rows = aligned("a=GATTACA b=-A--AC- empty=")
  expect rows.carry("a", 4, "b") == :item(1) and rows.carry("b", 1, "a") == :item(4)
  expect rows.carry("a", each(2, 3), "b") == :gap(0, 1)
  expect rows.carry("a", 0, "b") == :gap(none, 0) and rows.carry("a", 6, "b") == :gap(2, none)
  expect rows.carry("a", 3, "empty") == :gap(none, none)
  expect rows.carry("b", 2, "b") == :item(2)
  expect rows.carry("b", 3, "a") fails :no_such_position(3)
  expect rows.carry("a", 0, "c") fails :no_such_row("c")
}

test "a span carries to the items that lie under it" {
  rows = aligned("a=GATTACA b=-A--AC-")
  expect rows.carry_span("a", Span(0, 5), "b") == Span(0, 2)
  expect rows.carry_span("b", Span(0, 2), "a") == Span(1, 5)
  expect rows.carry_span("a", Span(2, 4), "b") == Span(1, 1)
  expect rows.carry_span("b", Span(0, 4), "a") fails :bad_span(Span(0, 4))
}

test "an empty span stays beside the item that follows it" {
  rows = aligned("a=GATTACA b=-A--AC-")
  expect rows.carry_span("b", Span(1, 1), "a") == Span(4, 4)
  expect rows.carry_span("b", Span(3, 3), "a") == Span(7, 7)
}

test "a span's columns have the gaps inside it, and not those around it" {
  rows = aligned("a=-G-A--T-")
  expect rows.columns_of("a", Span(0, 2)) == Span(1, 4)
  expect rows.columns_of("a", Span(2, 2)) == Span(6, 6)
  expect rows.columns_of("a", Span(3, 3)) == Span(8, 8)
}
