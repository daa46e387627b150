import ./alignment { Span }
import ./tests/helpers { aligned, picture }

test "a slice copies some columns, gaps and all" {
  rows = aligned("a=GATTACA b=G---AC- c=G------")
  expect picture(rows.slice(Span(2, 7))) == "a=TTACA b=--AC- c=-----"
  expect picture(rows.slice(Span(3, 3))) == "a= b= c="
}

test "a cut removes columns and returns them" {
  var rows = aligned("a=GATTACA b=G--T--A")
  expect picture(rows.cut(Span(2, 5))) == "a=TTA b=-T-"
  expect picture(rows) == "a=GACA b=G--A"
  expect rows.gaps("b") == [Span(1, 3)]
  expect rows.carry("b", 1, "a") == :item(3)
}

test "cutting every column leaves the rows, with nothing in them" {
  var rows = aligned("a=GA b=-A")
  rows.cut(rows.all_columns())
  expect picture(rows) == "a= b="
}

test "a cut outside the alignment is refused" {
  var rows = aligned("a=GA b=-A")
  columns = each(Span(-1, 1), Span(1, 0), Span(1, 3))
  expect rows.slice(columns) fails :bad_span(columns)
  expect rows.cut(columns) fails :bad_span(columns)
  expect picture(rows) == "a=GA b=-A"
}

test "a cut or a removal changes neither a kept copy nor what it was copied from" {
  var rows = aligned("a=AC-GT b=ACTGT")
  var kept = copy rows
  expect picture(rows.cut(Span(1, 3))) == "a=C- b=CT" and picture(rows) == "a=AGT b=AGT"
  expect rows.remove_row("b") == "AGT".bytes
  expect picture(kept) == "a=AC-GT b=ACTGT"
  expect kept.remove_row("a") == "ACGT".bytes
  expect picture(rows) == "a=AGT"
}
