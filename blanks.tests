import ./alignment { Alignment, Span, max_width }
import ./tests/helpers { aligned, widest }

test "the columns that are blank in a group are listed as whole runs" {
  rows = aligned("a=-A---C-- b=-A-T-C--")
  expect rows.blank_columns(["a"]) == [Span(0, 1), Span(2, 5), Span(6, 8)]
  expect rows.blank_columns(each("a b", "b a b").words().list())
    == [Span(0, 1), Span(2, 3), Span(4, 5), Span(6, 8)]
  expect rows.blank_columns([]) == [Span(0, 8)]
  expect rows.blank_columns(["a", "z"]) fails :no_such_row("z")
}

test "a column that one of the group's rows fills isn't blank" {
  expect aligned("a=ACGT--A b=-C--T-- c=---TTT-").blank_columns(["a", "b", "c"]) == []
}

test "an alignment with no columns has no blank run, even an empty one" {
  expect Alignment<u8>.new().blank_columns([]) == [] and aligned("a=").blank_columns(["a"]) == []
}

test "blank columns are found among 2^56" {
  expect widest().blank_columns(["a", "b"]) == [Span(2, max_width - 1)]
  expect widest().blank_columns(["b"]) == [Span(2, max_width)]
}
