// Both input files are comma-separated rows, whose first cell says what the row is.
import csv
import unicode

// `line` is none for a mistake that isn't on any one line.
pub data Mistake { line: Int?, message: Text }

// `kind` is the first cell in lower case, and `cells` are the others.
pub data Row { line: Int, kind: Text, cells: List<Text> }

pub fn Row.mistake(self, message: Str) -> Mistake { Mistake { line: @line, message } }

// Leaves out blank lines and comments, and the empty cells that a spreadsheet pads its rows with.
pub fn read(text: Str) -> List<Row> {
  var rows = List<Row>()
  for index, content in with_lf_endings(text).lines() {
    if unicode.trim(content).starts_with("#") { continue }
    line = index + 1
    cells = read_cells(content) catch e { fail Mistake { line, message: "{e.kind.message()}" } }

    kind = cells.first() else continue
    if kind.starts_with("#") { continue }  // A spreadsheet quotes a comment that has a comma.
    rows.push(Row { line, kind: kind.lower_ascii(), cells: copy cells[1..] })
  }

  rows
}

// A spreadsheet on a Mac may end its lines in CR alone.
fn with_lf_endings(text: Str) -> Text { text.replace("\r\n", "\n").replace("\r", "\n") }

fn read_cells(line: Str) -> List<Text> {
  var cells = List<Text>()
  for row in csv.rows(line, ',') {
    for cell in row { cells.push(unicode.trim(cell)) }
  }

  while cells.last() is some(last) and last.is_empty() { _ = cells.pop() }
  cells
}

test "a spreadsheet's export reads like a file that was typed" {
  text = "\u{feff}\"# one, two\",,\r\n,,\r\n# a \"note\r\nWard,\"Mill, East\", Oak ,,\r\n"
  expect read(text) == [Row { line: 4, kind: "ward", cells: ["Mill, East", "Oak"] }]
}

expect read("ward\nward,\"Mill") fails Mistake { line: 2, .. }
