// Both input files are comma-separated rows, whose first cell says what the row is.
import csv
import unicode

// `line` is none for a mistake that isn't on any one line.
pub data Mistake { line: Int?, message: Text }

// `kind` is the first cell in lower case, and `cells` are the others.
pub data Row { line: Int, kind: Text, cells: List<Text> }

pub fn Row.mistake(self, message: Str) -> Mistake { Mistake { line: @line, message } }

// Leaves out blank lines and comments, and the empty cells that a spreadsheet pads its rows with.
pub fn read(text: Str) -> List<Row> {
  lf_text = with_lf_endings(without_marks(text))
  lines = lf_text.lines()
  var rows = List<Row>(), start = 0
  while start < lines.size {
    line = start + 1
    (cells, line_count) = first_row(lines[start..]) catch reason {
      // A comment that was typed needn't be valid CSV. It's then just the one line.
      if not is_comment(lines[start]) { fail Mistake { line, message: "{reason.message()}" } }
      start += 1
      continue
    }

    if may_hide_a_row(lines[start..start + line_count]) {
      message = "this comment's quote ends on line {start + line_count}, with a row in between"
      fail Mistake { line, message }
    }

    start += line_count
    kind = cells.first() else continue
    if is_comment(kind) { continue }
    rows.push(Row { line, kind: kind.lower_ascii(), cells: copy cells[1..] })
  }

  rows
}

// Drops the byte-order marks that start any line, since each of several joined files may have one.
fn without_marks(text: Str) -> Text {
  var kept = ""
  for piece in text.split_text("\u{feff}") {
    starts_a_line = kept.is_empty() or kept.ends_with("\n") or kept.ends_with("\r")
    if not starts_a_line { kept.add("\u{feff}") }
    kept.add(piece)
  }

  kept
}

// A spreadsheet on a Mac may end its lines in CR alone.
fn with_lf_endings(text: Str) -> Text { text.replace("\r\n", "\n").replace("\r", "\n") }

fn is_comment(text: Str) -> Bool { unicode.trim(text).starts_with("#") }

// Whether one row's lines could as well be two typed comments, each with a stray quote, and rows
// between them.
fn may_hide_a_row(lines: [Str]) -> Bool {
  is_comment(lines[0])
    and is_comment(lines[lines.size - 1])
    and lines.any(line => not is_comment(line) and not line.is_blank())
}

// Returns the cells and how many lines they take, since a quoted cell may have line breaks.
fn first_row(lines: [Str]) -> (List<Text>, Int) {
  var reader = csv.line_reader(',')
  reader.max_row_bytes = Size.largest()
  for index, line in lines {
    match reader.add_line(line) {
      :row => return (trimmed(reader.row), index + 1)
      :invalid(reason) => fail reason
      :need_input => if not reader.is_mid_row() { return ([], index + 1) }
    }
  }

  fail csv.ErrorKind.unclosed_quote
}

fn trimmed(row: [Text]) -> List<Text> {
  var cells = List<Text>()
  for cell in row { cells.push(unicode.trim(cell)) }
  while cells.last() is some(last) and last.is_empty() { _ = cells.pop() }
  cells
}

test "a spreadsheet's export reads like a file that was typed" {
  text = "\u{feff}\"# one, two\",,\r\n,,\r\n# a \"note\r\nWard,\"Mill, East\", Oak ,,\r\n"
  expect read(text) == [Row { line: 4, kind: "ward", cells: ["Mill, East", "Oak"] }]
}

expect read("ward\nward,\"Mill") fails Mistake { line: 2, .. }
