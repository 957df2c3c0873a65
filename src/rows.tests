table Ending | text: Str {
  lf         | "\n"
  cr_lf      | "\r\n"
  cr         | "\r"
}

// What a person might type on a line. Only the first two are rows.
table Typed | text: Str {
  plain     | "ward,Oak"
  quoted    | "Ward,\"Mill, East\", Oak ,"
  blank     | ""
  comment   | "# a note"
  old_row   | "#ward,\"Mill, East\""
  one_quote | "  # a \"note"
}

test "each row is read from its own line, however lines end" (lines: [(Typed, Ending)]) {
  var text = "", line = 0, expected = List<Row>()
  for (typed, ending) in lines {
    // A CR and then an LF are one line ending.
    if not (text.ends_with("\r") and typed is :blank and ending is :lf) { line += 1 }
    text.add("{typed.text}{ending.text}")
    match typed {
      :plain => expected.push(Row { line, kind: "ward", cells: ["Oak"] })
      :quoted => expected.push(Row { line, kind: "ward", cells: ["Mill, East", "Oak"] })
      else => {}
    }
  }

  expect read(text) == expected
}
