import ./alignment { Alignment, Span, max_width }
import ./tests/helpers { aligned, picture, widest }

test "the columns that are blank in a group are listed as whole runs" {
  rows = aligned("a=-A---C-- b=-A-T-C--")
  expect rows.blank_columns(["a"]) == [Span(0, 1), Span(2, 5), Span(6, 8)]
  expect rows.blank_columns(each<[Str]>(["a", "b"], ["b", "a", "b"]))
    == [Span(0, 1), Span(2, 3), Span(4, 5), Span(6, 8)]
  expect rows.blank_columns([]) == [Span(0, 8)]
  expect rows.blank_columns(["a", "z"]) fails :no_such_row("z")
}

test "a column that one of the group's rows fills isn't blank" {
  expect aligned("a=ACGT--A b=-C--T-- c=---TTT-").blank_columns(["a", "b", "c"]) == []
}

test "an alignment with no columns has no blank run, even an empty one" {
  expect Alignment<u8>.new().blank_columns([]) == [] and aligned("a=").blank_columns(["a"]) == []
}

test "blank columns are found among 2^56" {
  expect widest().blank_columns(["a", "b"]) == [Span(2, max_width - 1)]
  expect widest().blank_columns(["b"]) == [Span(2, max_width)]
}

test "blank columns are dropped as far as they lie inside the span" {
  var rows = aligned("a=-A---C-- b=-A-T-C--")
  expect rows.drop_blank_columns(Span(2, 7)) == [Span(2, 3), Span(4, 5), Span(6, 7)]
  expect picture(rows) == "a=-A-C- b=-ATC-"
}

test "a span with no blank columns drops nothing" {
  var rows = aligned("a=A--C b=-T--")
  expect rows.drop_blank_columns(each(Span(0, 2), Span(2, 2), Span(3, 4), Span(4, 4))) == []
  expect picture(rows) == "a=A--C b=-T--"
}

test "with no rows, every column is blank" {
  var rows = aligned("a=ACGTA")
  _ = rows.remove_row("a")
  expect rows.drop_blank_columns(Span(1, 4)) == [Span(1, 4)] and rows.width == 2
}

test "dropping columns outside the alignment is refused" {
  var rows = aligned("a=-A-")
  columns = each(Span(-1, 1), Span(1, 0), Span(0, 4))
  expect rows.drop_blank_columns(columns) fails :bad_span(columns)
  expect picture(rows) == "a=-A-"
}

test "the columns that a join kept apart can be slid together, and the blanks dropped" {
  var rows = aligned("r=AC--GT a=ACTTGT").join(aligned("r=AC--GT c=ACTTGT d=AC-TGT"), "r")
  expect picture(rows) == "r=AC----GT a=ACTT--GT c=AC--TTGT d=AC---TGT"
  expect rows.slide_group(["c", "d"], Span(4, 6), -9) == -2
  expect rows.drop_blank_columns(Span(0, 8)) == [Span(4, 6)]
  expect picture(rows) == "r=AC--GT a=ACTTGT c=ACTTGT d=AC-TGT"
}

test "blank columns are dropped from 2^56" {
  var rows = widest()
  expect rows.drop_blank_columns(Span(0, 0)) == [] and rows == widest()
  expect rows.drop_blank_columns(rows.all_columns()) == [Span(2, max_width - 1)]
  expect picture(rows) == "a=A-C b=AC-"
}
