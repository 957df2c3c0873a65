table Ending | text: Str {
  lf         | "\n"
  cr_lf      | "\r\n"
  cr         | "\r"
}

// What a person might type on a line. Only the first two are rows.
table Typed | text: Str {
  plain     | "ward,Oak"
  quoted    | "Ward,\"Mill, East\", Oak ,"
  blank     | ""
  comment   | "# a note"
  old_row   | "#ward,\"Mill, East\""
  one_quote | "  # a \"note"
  left_open | "# Source,\"the census"
}

test "each row is read from its own line, however lines end" (lines: [(Typed, Ending)]) {
  var text = "", line = 0, expected = List<Row>()
  for (typed, ending) in lines {
    // A CR and then an LF are one line ending.
    if not (text.ends_with("\r") and typed is :blank and ending is :lf) { line += 1 }
    text.add("{typed.text}{ending.text}")
    match typed {
      :plain => expected.push(Row { line, kind: "ward", cells: ["Oak"] })
      :quoted => expected.push(Row { line, kind: "ward", cells: ["Mill, East", "Oak"] })
      else => {}
    }
  }

  expect read(text) == expected
}

// What a clerk might put in a spreadsheet's cell.
table Cell    | text: Str {
  name        | "Oak"
  comma       | "Mill, East"
  quote       | "The \"Flats\""
  note        | "# a note"
  two_lines   | "# a note\nthat goes on"
  like_a_file | "was:\n\n# old\nward,\"Elm\"\nward,Ash"
}

test "a spreadsheet's rows are read as they were saved, whatever is in their cells" (
  sheet: [(Cell, List<Cell>)],
  ending: Ending,
) {
  var writer = csv.Writer.for_programs(',', line_ending: :lf)
  var text = "", expected = List<Row>()
  for (first, others) in sheet {
    cells = others.map(cell => "{cell.text}")
    if not first.text.starts_with("#") {
      expected.push(Row { line: text.count("\n") + 1, kind: first.text.lower_ascii(), cells })
    }

    writer.write_row(["{first.text}"] + cells)
    text.add(writer.take_text())
  }

  expect read(text.replace("\n", ending.text)) == expected
}

test "two exports can be joined, each with its byte-order mark" {
  expect read("\u{feff}ward,A\n\u{feff}# two\n\u{feff}\"ward\",B").map(row => row.line) == [1, 3]
}

test "a quote may span typed comments that have no row between them" {
  expect read("# She said,\"keep these\n\n# together\"\nward,A").map(row => row.line) == [4]
}

// Lines that are rows, comments, mistakes or the middle of a quoted cell, depending on the others.
table Line    | text: Str {
  row         | "ward,Oak"
  quoted_row  | "\"ward\",Oak"
  blank       | ""
  comment     | "# a note"
  stray_quote | "# a \"note"
  opens_note  | "# She said,\"keep"
  closes_note | "# these\""
  opens_cell  | "ward,\"Mill"
  closes_cell | "East\""
}

type MarkCount = Int where 0 <= it <= 3
type Reading = rows(List<Row>) | refused(Mistake)

fn reading_of(text: Str) -> Reading {
  found = read(text) catch mistake { return :refused(mistake) }
  :rows(found)
}

test "a file has the same rows, or the same mistake, without the marks that start its lines" (
  lines: [(MarkCount, Line, Ending)],
  last_marks: MarkCount,
) {
  // Each stretch is tried by itself, since an early mistake would hide the lines after it.
  for start in 0..=lines.size {
    var plain = "", marked = ""
    for (marks, line, ending) in lines[start..] {
      plain.add("{line.text}{ending.text}")
      marked.add("{"\u{feff}".repeat(marks)}{line.text}{ending.text}")
    }

    expect reading_of(marked + "\u{feff}".repeat(last_marks)) == reading_of(plain)
  }
}

test "a mark elsewhere in a line is part of its cell" {
  expect read("ward,O\u{feff}ak") == [Row { line: 1, kind: "ward", cells: ["O\u{feff}ak"] }]
}
