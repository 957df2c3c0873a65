// A proposed map as the clerk wrote it, and the reasons for refusing one in the clerk's own names.
import ./areas { Area, Place }
import ./judge
import ./rows
import ./rules { Fault }
import ./suburb { Name, Suburb }
import ./suburb_file

pub data Proposal { names: List<Name>, wards: List<Area> } where names.size == wards.size

// The wards needn't obey any of the rules for a map, since it's `judge.approve` that judges those.
pub fn read(text: Str, suburb: Suburb) -> Proposal {
  var names = List<Name>(), wards = List<Area>(), taken = Set<Text>()
  for row in rows.read(text) {
    if row.kind != "ward" { fail row.mistake("expected ward,NAME,NEIGHBORHOOD,...") }
    (name, ward) = suburb_file.read_named_area(row, suburb.neighborhoods, edit taken)
    names.push(name)
    wards.push(ward)
  }

  Proposal { names, wards }
}

pub fn Proposal.reason(self, suburb: Suburb, fault: Fault) -> Text {
  match fault {
    :wrong_ward_count => "It has {@wards.size.with_noun("ward")}, and needs {suburb.ward_count}."
    :in_no_ward(place) => "{suburb.neighborhoods[place].name} isn't in any ward."
    :in_several_wards(place) =>
      "{suburb.neighborhoods[place].name} is in more than one ward: {@homes_of(place).join(", ")}."
    :empty(index) => "Ward {@names[index]} has no neighborhoods."
    :in_pieces(index) =>
      "Ward {@names[index]} isn't connected. {pieces_text(suburb, @wards[index])}"
    :unbalanced(index) => "Ward {@names[index]} has {balance_text(suburb, @wards[index])}."
    :separated(group) =>
      "These must stay together, but no ward has them all: {suburb.names(group).join(", ")}."
  }
}

fn Proposal.homes_of(self, place: Place) -> List<Text> {
  var homes = List<Text>()
  for index, ward in @wards {
    if areas.has(ward, place) { homes.push("{@names[index]}") }
  }

  homes
}

fn pieces_text(suburb: Suburb, ward: Area) -> Text {
  var pieces = List<Area>(), rest = ward
  while rest != 0 {
    piece = judge.first_piece(suburb.borders, rest)
    pieces.push(piece)
    rest ^= piece
  }

  var text =
    "Its pieces are {pieces.map(piece => "({suburb.names(piece).join(", ")})").join(" and ")}."
  for border in suburb.borders {
    ends = border.ends()
    if areas.is_within(ends, ward) and not pieces.any(piece => areas.is_within(ends, piece)) {
      text.add(" {suburb.names(ends).join(" and ")} only touch at a corner.")
    }
  }

  text
}

fn balance_text(suburb: Suburb, ward: Area) -> Text {
  people = suburb.population(ward)
  limits = suburb.limits()
  problem = if people < limits.fewest {
    "{(limits.fewest - people).with_commas()} below the minimum of {limits.fewest.with_commas()}"
  } else {
    "{(people - limits.most).with_commas()} above the maximum of {limits.most.with_commas()}"
  }

  "{people.with_noun("person", "people")}, which is {problem}"
}
