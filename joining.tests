import ./alignment { Alignment, Span, max_width }
import ./tests/helpers { aligned, picture }

test "a join lines up both sides through the common row" {
  joined = aligned("a=GACT r=G-CT").join(aligned("r=GC--T b=-CAAT"), "r")
  expect picture(joined) == "a=GAC--T r=G-C--T b=--CAAT"
  expect joined.carry("a", 2, "b") == :item(0) and joined.carry("b", 1, "a") == :gap(2, 3)
}

test "items that face the same gap in the common row aren't lined up with each other" {
  joined = aligned("r=-G-T- a=xGxTx").join(aligned("r=-G--T- b=yGyyTy"), "r")
  expect picture(joined) == "r=--G---T-- a=x-Gx--Tx- b=-yG-yyT-y"
}

test "the common row has to be on both sides, with the same items" {
  rows = aligned("r=GAT a=GA-")
  missing = each("r", "b")
  expect rows.join(aligned("b=GAT"), missing) fails :no_such_row(missing)
  expect rows.join(aligned("r=G-CT"), "r") fails :rows_differ(1)
  expect rows.join(aligned("r=GATT"), "r") fails :rows_differ(3)
}

test "a NaN is refused in the common row, and kept in any other" {
  var rows = Alignment<F64>.new()
  rows.add_row("r", [1.0, 2.0])
  other = copy rows
  rows.add_row("a", [1.0, 0.0 / 0.0])
  expect rows.join(other, "r").items("a")[1].is_nan()
  _ = rows.remove_row("r")
  expect rows.join(rows, "a") fails :rows_differ(1)
}

test "a second row in common is refused, until one side gives it up" {
  rows = aligned("r=GAT a=GA-")
  var other = aligned("r=GAT a=-GA b=G-T")
  expect rows.join(other, "r") fails :duplicate_row("a")
  _ = other.remove_row("a")
  expect picture(rows.join(other, "r")) == "r=GAT a=GA- b=G-T"
}

test "a join can fill the last column, and no more" {
  var rows = aligned("r=GA")
  rows.open_gap("r", 1, max_width - 3)
  expect rows.join(aligned("r=G-A"), "r").gaps("r") == [Span(1, max_width - 1)]
  expect rows.join(aligned("r=G-A-"), "r") fails :too_wide
}

test "a join and its two sides don't change each other afterward" {
  var left = aligned("r=GAT a=CCC"), right = aligned("r=GAT b=TTT")
  var joined = left.join(right, "r")
  joined.cut(Span(0, 1))
  expect picture(left) == "r=GAT a=CCC" and picture(right) == "r=GAT b=TTT"

  joined = left.join(right, "r")
  left.cut(Span(0, 1))
  expect right.remove_row("b") == "TTT".bytes
  expect picture(joined) == "r=GAT a=CCC b=TTT"
}
