const sample = """
  border,oak,MILL,1.25
  wards,2
  tolerance,7.5%
  neighborhood,Oak,30
  neighborhood,Mill,20
  neighborhood,Quay,0
  community,Waterside,Quay,Mill
  """

fn mistake_in(text: Str) -> Mistake? {
  _ = read(text) catch mistake { return mistake }
  none
}

test "rows come in any order, and names in any case" {
  expect read(sample) == Suburb {
    neighborhoods: [
      Neighborhood { name: "Mill", population: 20 },
      Neighborhood { name: "Oak", population: 30 },
      Neighborhood { name: "Quay", population: 0 },
    ],
    borders: [Border { a: 1, b: 0, length: 1.25 }],
    communities: [Community { name: "Waterside", members: 0b101 }],
    ward_count: 2,
    tolerance: 7.5,
  }
}

table BadRow     | row: Str                      | reason: Str {
  unknown_kind   | "road,Oak"                    | "a row starts with"
  second_count   | "wards,3"                     | "already a wards row"
  same_name      | "neighborhood,OAK,1"          | "already a neighborhood named \"OAK\""
  no_name        | "neighborhood,,1"             | "needs a name"
  escape         | "neighborhood,E\u{1b}lm,1"    | "control character"
  two_lines      | "community,\"A\nB\",Oak"      | "control character"
  thousands      | "neighborhood,Elm,1,200"      | "expected neighborhood,NAME,POPULATION"
  negative       | "neighborhood,Elm,-1"         | "a population must be"
  crowded        | "neighborhood,Elm,1000000001" | "a population must be"
  no_length      | "border,Oak,Quay"             | "expected border,NAME,NAME,LENGTH"
  below_zero     | "border,Oak,Quay,-1"          | "a length must be"
  too_fine       | "border,Oak,Quay,0.0001"      | "a length must be"
  stranger       | "border,Oak,Elm,1"            | "no neighborhood named \"Elm\""
  own_border     | "border,Oak,oak,1"            | "can't border itself"
  second_border  | "border,Mill,Oak,0"           | "already a border"
  same_community | "community,waterside,Oak"     | "already a community"
  no_members     | "community,Hill"              | "at least one neighborhood"
  unnamed        | "community,OAK,Mill"          | "name comes first"
  unnamed_alone  | "community,Oak"               | "name comes first"
  member_twice   | "community,Hill,Oak,Oak"      | "listed twice"
  nobody_kept    | "together"                    | "at least two neighborhoods"
  kept_alone     | "together,Oak,,"              | "at least two neighborhoods"
  kept_stranger  | "together,Oak,Elm"            | "no neighborhood named \"Elm\""
  kept_blank     | "together,,Oak"               | "no neighborhood named \"\""
  kept_twice     | "together,Oak,Mill,OAK"       | "listed twice"
}

test "a bad row is refused with its line and reason" {
  bad = each(BadRow.all)
  expect mistake_in("{sample}\n{bad.row}") is some(mistake)
    and mistake.line == 8
    and mistake.message.contains(bad.reason)
}

test "together rows that share a neighborhood make one group" {
  expect read("Together,quay,OAK\n{sample}").groups == [0b110]
  expect read("together,Quay,Oak\n{sample}\ntogether,Oak,Quay").groups == [0b110]
  expect read("together,Quay,Oak\n{sample}\ntogether,Mill,Quay").groups == [0b111]
}

// What might be in a community row's cell, and the sample's neighborhood that it names, if any.
table Word | text: Str   | area: Area {
  mill     | "Mill"      | 0b001
  oak      | "Oak"       | 0b010
  capitals | "OAK"       | 0b010
  quay     | "quay"      | 0b100
  longer   | "Oak Grove" | 0
}

test "a community has every neighborhood that its row names, or the row is refused" {
  words = List.filled_by(each(1..=4), _ => each(Word.all))
  text = "{sample}\ncommunity,{words.map(word => word.text).join(",")}"
  var named: Area = 0, listed: Area = 0
  for index, word in words {
    named |= word.area
    if index > 0 { listed |= word.area }
  }

  // Each cell after the first has to name another neighborhood.
  if listed != 0 and listed.count_ones() == words.size - 1 and listed == named {
    expect read(text).communities[1].members == named
  } else {
    expect mistake_in(text)?.line == 8
  }
}

test "the number of wards and the tolerance are required, and in range" {
  expect mistake_in(sample.replace("wards,2", ""))?.message == "there's no wards row"
  expect mistake_in(sample.replace("tolerance,7.5%", ""))?.message == "there's no tolerance row"
  expect mistake_in(sample.replace("wards,2", each("wards,0", "wards,33", "wards")))?.line == 2
  expect mistake_in(sample.replace("7.5%", each("0.05", "-1%", "1.234%", "10001%")))?.line == 3
}

fn with_population(cell: Str) -> Text { sample.replace("Oak,30", "Oak,\"{cell}\"") }

test "a population means the same with its separators as without them" (people: Population) {
  expect read(with_population(people.with_commas())) == read(with_population("{people}"))
}

test "a population with separators has the same upper limit" {
  expect read(with_population("1,000,000,000")).neighborhoods[1].population == 1_000_000_000
  expect mistake_in(with_population(each("1,000,000,001", "9,223,372,036,854,775,808")))?.line == 4
}

test "any other comma in a population is a mistake" {
  cell =
    each("1,18", "1,1800", "1234,567", "0,180", ",180", "1,,180", "1,180,", "1, 180", "1,180.0")
  expect mistake_in(with_population(cell))
    == Mistake { line: 4, message: "a population must be a whole number from 0 to 1000000000" }
}

// One to three digits that don't begin with 0, and then exactly three after each comma.
fn is_in_threes(cell: Str) -> Bool {
  parts = cell.split(',').list()
  parts.all(part => part.bytes.all(byte => byte.is_digit()))
    and 1 <= parts[0].size <= 3
    and not cell.starts_with("0")
    and parts[1..].all(part => part.size == 3)
}

test "a short cell that has a comma is a population exactly if its digits are in threes" {
  var cells: List<Text> = ["", "+", "-"]
  for _ in 0..9 {
    cells = cells.flat_map(cell => ["0", "7", ","].map(next => "{cell}{next}"))
    for cell in cells {
      if not cell.has(',') { continue }
      expected = if is_in_threes(cell) { cell.replace(",", "").to_int() } else { none }
      expect parse_population(cell) == expected
    }
  }
}

test "a comma in a length or the tolerance is a mistake" {
  cell = each("1,180", "1,5")
  expect mistake_in(sample.replace("1.25", "\"{cell}\""))?.line == 1
  expect mistake_in(sample.replace("7.5%", "\"{cell}%\""))?.line == 3
}

test "a suburb has from 1 to 32 neighborhoods" {
  var text = "wards,1\ntolerance,0%\n"
  expect mistake_in(text)?.message == "there's no neighborhood row"
  for place in 0..32 { text.add("neighborhood,N{place},1\n") }
  expect mistake_in(text) is none
  expect mistake_in("{text}neighborhood,Extra,1")?.line == 35
}

test "a damaged file is read or refused, and never crashes the reader" (at: u16, byte: u8?) {
  var damaged = copy sample.bytes
  index = Int(at) % damaged.size
  if byte is some(other) { damaged[index] = other } else { damaged.truncate(index) }
  _ = mistake_in(damaged.utf8_lossy())
}

test "neighborhoods are in the order of their names, whatever their case" {
  suburb = read(sample.replace("neighborhood,Mill", "neighborhood,mill"))
  expect suburb.neighborhoods.map(each => each.name) == ["mill", "Oak", "Quay"]
}
