import csv

fn cells_of(line: Str) -> List<Text> {
  var spans = List<Span>()
  split(line, edit spans)
  spans.map(span => line.bytes[span.start..span.end].utf8_lossy())
}

test "a cell keeps its quotes only if it needs them" {
  expect cells_of(`a,,"b","c,d","e""f","",`) == ["a", "", "b", `"c,d"`, `"e""f"`, "", ""]
}

test "a stray quote is refused" {
  expect cells_of(each(`a"b`, `"a`, `"a"b`, `a,"`, `"a""`, ` "a"`)) fails BadQuote {}
}

table Mark | text: Str {
  letter   | "a"
  comma    | ","
  quote    | "\""
}

test "a line is read as the csv library reads it" (marks: List<Mark>) {
  line = "a," + marks.map(mark => mark.text).join("")
  rows = csv.rows(line, ',') catch _ {
    expect cells_of(line) fails BadQuote {}
    return
  }

  expect cells_of(line) == rows[0].map(cell => escape(cell).utf8_lossy())
}
