// Splits a line of CSV into cells without copying them.
//
// A cell is kept in the form that it's written in: with quotes if it holds a comma or a quote, and
// otherwise without. Equal cells then have equal bytes, and nothing is escaped again for output.

pub data Span { start: Size, end: Size }

// A quote that isn't closed on its line, or that doesn't enclose a whole cell.
pub data BadQuote {}

const special = ascii_set(",\"")

// Replaces `spans` with the places of the line's cells.
pub fn split(line: [u8], edit spans: List<Span>) {
  spans.clear()
  var start = 0
  loop {
    var end = start + line[start..].find_in_or_end(special)
    if end < line.size and line[end] == '"' {
      if end > start { fail BadQuote {} }
      end = end_of_quoted(line, start)
      needs_quotes = line[start + 1..end - 1].find_in(special) is not none
      spans.push(
        if needs_quotes { Span { start, end } } else { Span { start: start + 1, end: end - 1 } }
      )
    } else {
      spans.push(Span { start, end })
    }

    if end == line.size { return }
    if line[end] != ',' { fail BadQuote {} }
    start = end + 1
  }
}

// Returns the position after the quote that closes the one at `start`.
fn end_of_quoted(line: [u8], start: Int) -> Int {
  var at = start + 1
  loop {
    at += 1 + (line[at..].find('"') else fail BadQuote {})
    if at == line.size or line[at] != '"' { return at }
    at += 1
  }
}

// Writes any text as a cell.
pub fn escape(text: [u8]) -> List<u8> {
  if text.any(byte => byte is ',' | '"' | '\r' | '\n') {
    concat(["\"", text.replace("\"", "\"\""), "\""])
  } else {
    copy text
  }
}
