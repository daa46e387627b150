// Worked cases from the package's owner, most of which take several calls.

import alignment { Alignment, Span }
import ./helpers { aligned, picture }

test "a column is located at an item, between two, or past either end of a row" {
  rows = aligned("a=-A--CG- b=TA-T-G-")
  expect rows.locate("a", 0) == :gap(none, 0) and rows.locate("a", 3) == :gap(0, 1)
  expect rows.locate("a", 4) == :item(1) and rows.locate("a", 6) == :gap(2, none)
  expect rows.locate("b", 6) == :gap(3, none)
}

test "a count of 0 opens or closes nothing, but its column is still checked" {
  var rows = aligned("a=GA-T")
  rows.open_gap("a", each(1, 4), 0)
  rows.close_gap("a", each(0, 4), 0)
  rows.open_group_gap(["a"], 1, 0)
  rows.close_group_gap(["a"], 0, 0)
  expect picture(rows) == "a=GA-T" and rows.width == 4
  expect rows.open_gap("a", 5, 0) fails :no_such_column(5)
  expect rows.close_gap("a", 5, 0) fails :no_such_column(5)
}

test "a join through a row with no items puts the two sides side by side" {
  joined = aligned("r=-- a=AC").join(aligned("r=- b=G"), "r")
  expect picture(joined) == "r=--- a=AC- b=--G"
  expect joined.carry("a", 1, "b") == :gap(none, 0) and joined.carry("b", 0, "a") == :gap(1, none)
}

test "a join keeps both sides' blank columns, in either order" {
  first = aligned("r=A-C- a=A-CT")
  second = aligned("r=-AC b=-A-")
  joined = first.join(second, "r")
  expect picture(joined) == "r=-A-C- a=-A-CT b=-A---"
  expect joined.blank_columns(["r", "a", "b"]) == [Span(0, 1), Span(2, 3)]
  expect picture(second.join(first, "r")) == "r=-A-C- b=-A--- a=-A-CT"
}

test "a slice numbers its positions from 0" {
  whole = aligned("a=-A--CG b=T-GT-A")
  piece = whole.slice(Span(2, 6))
  expect picture(piece) == "a=--CG b=GT-A" and whole.positions_in("b", Span(2, 6)) == Span(1, 4)
  expect whole.carry("b", 1, "a") == :gap(0, 1) and whole.carry("b", 3, "a") == :item(2)
  expect piece.carry("b", 0, "a") == :gap(none, 0) and piece.carry("b", 2, "a") == :item(1)
}

test "the columns that a removed row leaves blank can be dropped, and the row added again" {
  var rows = aligned("a=-A-C b=-AGC")
  items = rows.remove_row("b")
  expect items == "AGC".bytes and picture(rows) == "a=-A-C"
  expect rows.drop_blank_columns(Span(0, 4)) == [Span(0, 1), Span(2, 3)]
  expect picture(rows) == "a=AC"
  rows.add_row("b", items)
  expect picture(rows) == "a=AC- b=AGC"
}

test "packing rows one at a time closes the gaps that packing them together keeps" {
  var together = aligned("a=A-C--G b=A--T-G")
  var apart = copy together
  together.pack_group(["a", "b"], Span(1, 5), :left)
  expect picture(together) == "a=AC---G b=A-T--G"

  for name in ["a", "b"] { apart.pack_group([name], Span(1, 5), :left) }
  expect picture(apart) == "a=AC---G b=AT---G"
  expect apart.drop_blank_columns(Span(0, 6)) == [Span(2, 5)]
  expect picture(apart) == "a=ACG b=ATG"
}

test "a join keeps the first side's copy of the common row" {
  var positive = Alignment<F64>.new(), negative = Alignment<F64>.new()
  positive.add_row("r", [0.0])
  negative.add_row("r", [-0.0])
  expect positive == negative
  expect 1.0 / positive.join(negative, "r").items("r")[0] == F64.infinity()
  expect 1.0 / negative.join(positive, "r").items("r")[0] == -F64.infinity()
}
