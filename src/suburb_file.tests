const sample = """
  border,oak,MILL,1.25
  wards,2
  tolerance,7.5%
  neighborhood,Oak,30
  neighborhood,Mill,20
  neighborhood,Quay,0
  community,Waterside,Quay,Mill
  """

fn mistake_in(text: Str) -> Mistake? {
  _ = read(text) catch mistake { return mistake }
  none
}

test "rows come in any order, and names in any case" {
  expect read(sample) == Suburb {
    neighborhoods: [
      Neighborhood { name: "Mill", population: 20 },
      Neighborhood { name: "Oak", population: 30 },
      Neighborhood { name: "Quay", population: 0 },
    ],
    borders: [Border { a: 1, b: 0, length: 1.25 }],
    communities: [Community { name: "Waterside", members: 0b101 }],
    ward_count: 2,
    tolerance: 7.5,
  }
}

table BadRow     | row: Str                      | reason: Str {
  unknown_kind   | "road,Oak"                    | "a row starts with"
  second_count   | "wards,3"                     | "already a wards row"
  same_name      | "neighborhood,OAK,1"          | "already a neighborhood named \"OAK\""
  no_name        | "neighborhood,,1"             | "needs a name"
  escape         | "neighborhood,E\u{1b}lm,1"    | "control character"
  two_lines      | "community,\"A\nB\",Oak"      | "control character"
  thousands      | "neighborhood,Elm,1,200"      | "expected neighborhood,NAME,POPULATION"
  negative       | "neighborhood,Elm,-1"         | "a population must be"
  crowded        | "neighborhood,Elm,1000000001" | "a population must be"
  no_length      | "border,Oak,Quay"             | "expected border,NAME,NAME,LENGTH"
  below_zero     | "border,Oak,Quay,-1"          | "a length must be"
  too_fine       | "border,Oak,Quay,0.0001"      | "a length must be"
  stranger       | "border,Oak,Elm,1"            | "no neighborhood named \"Elm\""
  own_border     | "border,Oak,oak,1"            | "can't border itself"
  second_border  | "border,Mill,Oak,0"           | "already a border"
  same_community | "community,waterside,Oak"     | "already a community"
  no_members     | "community,Hill"              | "at least one neighborhood"
  member_twice   | "community,Hill,Oak,Oak"      | "listed twice"
}

test "a bad row is refused with its line and reason" {
  bad = each(BadRow.all)
  expect mistake_in("{sample}\n{bad.row}") is some(mistake)
    and mistake.line == 8
    and mistake.message.contains(bad.reason)
}

test "the number of wards and the tolerance are required, and in range" {
  expect mistake_in(sample.replace("wards,2", ""))?.message == "there's no wards row"
  expect mistake_in(sample.replace("tolerance,7.5%", ""))?.message == "there's no tolerance row"
  expect mistake_in(sample.replace("wards,2", each("wards,0", "wards,33", "wards")))?.line == 2
  expect mistake_in(sample.replace("7.5%", each("0.05", "-1%", "1.234%", "10001%")))?.line == 3
}

test "a suburb has from 1 to 32 neighborhoods" {
  var text = "wards,1\ntolerance,0%\n"
  expect mistake_in(text)?.message == "there's no neighborhood row"
  for place in 0..32 { text.add("neighborhood,N{place},1\n") }
  expect mistake_in(text) is none
  expect mistake_in("{text}neighborhood,Extra,1")?.line == 35
}

test "a damaged file is read or refused, and never crashes the reader" (at: u16, byte: u8?) {
  var damaged = copy sample.bytes
  index = Int(at) % damaged.size
  if byte is some(other) { damaged[index] = other } else { damaged.truncate(index) }
  _ = mistake_in(damaged.utf8_lossy())
}

test "neighborhoods are in the order of their names, whatever their case" {
  suburb = read(sample.replace("neighborhood,Mill", "neighborhood,mill"))
  expect suburb.neighborhoods.map(each => each.name) == ["mill", "Oak", "Quay"]
}
