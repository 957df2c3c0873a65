// Why a pairing whose cost equals a floor moves the fewest people.
import ../areas { Area, Place }
import ../pairing { are_apart, movers, moves_at_least, people_moved, person_cost }
import ../rules { places_each_once }
import ../suburb { Suburb }
import ./shapes

pub spec fn weight(suburb: Suburb, leaving: Area) -> Int {
  suburb.residents(leaving) * person_cost + leaving.count_ones()
}

pub spec fn total_cost(suburb: Suburb, proposed: [Area], paired: [Area]) -> Int {
  if proposed.size == 0 or paired.size == 0 { return 0 }
  weight(suburb, proposed[0] & ~paired[0]) + total_cost(suburb, proposed[1..], paired[1..])
}

// The least that the ward costs with any partner, after that partner's price.
pub spec fn charge(suburb: Suburb, proposed: [Area], prices: [Int], ward: Area) -> Int {
  claim every index, partner in proposed {
    if proposed.size <= prices.size { result <= weight(suburb, partner & ~ward) - prices[index] }
  }

  if proposed.size == 0 or prices.size < proposed.size { return Int.max_value() }
  last = proposed.size - 1
  min(
    charge(suburb, proposed[..last], prices, ward),
    weight(suburb, proposed[last] & ~ward) - prices[last],
  )
}

pub spec fn floor_at(suburb: Suburb, proposed: [Area], prices: [Int], map: [Area]) -> Int {
  prices.sum() + map.sum(ward => charge(suburb, proposed, prices, ward))
}

proof fn charges_are_below(
  suburb: Suburb,
  proposed: [Area],
  prices: [Int],
  paired: [Area],
  from: Int,
) {
  require prices.size == proposed.size, paired.size == proposed.size, 0 <= from <= proposed.size
  decreases proposed.size - from
  claim prices[from..].sum() + paired[from..].sum(ward => charge(suburb, proposed, prices, ward))
    <= total_cost(suburb, proposed[from..], paired[from..])

  if from < proposed.size {
    charges_are_below(suburb, proposed, prices, paired, from + 1)
  }
}

// The floor doesn't depend on the order of the map's wards, so it's below every pairing.
pub proof fn floor_is_below(
  suburb: Suburb,
  proposed: [Area],
  prices: [Int],
  map: [Area],
  paired: [Area],
) {
  require prices.size == proposed.size, map.size == proposed.size, is_permutation(paired, map)
  claim floor_at(suburb, proposed, prices, map) <= total_cost(suburb, proposed, paired)

  charges_are_below(suburb, proposed, prices, paired, 0)
}

pub proof fn complete_wards_are_apart(suburb: Suburb, wards: [Area]) {
  require places_each_once(suburb, wards)
  claim are_apart(wards)
}

proof fn movers_avoid(proposed: [Area], paired: [Area], area: Area) {
  require every ward in proposed { (ward & area) == 0 }
  claim (movers(proposed, paired) & area) == 0

  if proposed.size > 0 and paired.size > 0 { movers_avoid(proposed[1..], paired[1..], area) }
}

proof fn weights_add_up(suburb: Suburb, a: Area, b: Area) {
  require (a & b) == 0
  claim weight(suburb, a | b) == weight(suburb, a) + weight(suburb, b)

  shapes.residents_add_up(suburb, a, b)
}

// No neighborhood leaves two wards, so the cost is that of all who move.
pub proof fn cost_is_of_the_movers(suburb: Suburb, proposed: [Area], paired: [Area]) {
  require are_apart(proposed)
  claim total_cost(suburb, proposed, paired) == weight(suburb, movers(proposed, paired))

  if proposed.size > 0 and paired.size > 0 {
    cost_is_of_the_movers(suburb, proposed[1..], paired[1..])
    movers_avoid(proposed[1..], paired[1..], proposed[0])
    weights_add_up(suburb, proposed[0] & ~paired[0], movers(proposed[1..], paired[1..]))
  }
}

// Any pairing is one of the map's wards, and then a pairing of the others.
pub proof fn starts_with_one(map: [Area], paired: [Area]) {
  require is_permutation(paired, map), map.size > 0
  claim paired.size == map.size
  claim map.find(paired[0]) is some(at) and is_permutation(paired[1..], map.without(at))
}

pub proof fn one_and_the_others(map: [Area], at: Int, others: [Area]) {
  require 0 <= at < map.size, is_permutation(others, map.without(at))
  claim is_permutation([map[at]] + others, map)
}

pub proof fn complete_in_any_order(suburb: Suburb, wards: [Area], reordered: [Area]) {
  require places_each_once(suburb, wards), is_permutation(reordered, wards)
  claim places_each_once(suburb, reordered) and reordered.size == wards.size
}

pub proof fn moves_if_its_ward_differs(proposed: [Area], paired: [Area], place: Place, from: Int) {
  require proposed.size == paired.size, from < proposed.size
  require every index, ward in proposed { areas.has(ward, place) == (index == from) }
  claim areas.has(movers(proposed, paired), place)
    == (from >= 0 and not areas.has(paired[from], place))

  if proposed.size > 0 {
    moves_if_its_ward_differs(proposed[1..], paired[1..], place, from - 1)
  }
}

pub proof fn movers_are_within(proposed: [Area], paired: [Area], area: Area) {
  require every ward in proposed { areas.is_within(ward, area) }
  claim (movers(proposed, paired) & area) == movers(proposed, paired)
}

proof fn movers_without(proposed: [Area], paired: [Area], at: Int) {
  require proposed.size == paired.size, 0 <= at < proposed.size
  claim movers(proposed, paired)
    == ((proposed[at] & ~paired[at]) | movers(proposed.without(at), paired.without(at)))

  if at > 0 {
    movers_without(proposed[1..], paired[1..], at - 1)
    rest = movers(proposed[1..].without(at - 1), paired[1..].without(at - 1))
    (first, taken) = (proposed[0] & ~paired[0], proposed[at] & ~paired[at])
    prove movers(proposed.without(at), paired.without(at)) == (first | rest)
    prove movers(proposed, paired) == (first | (taken | rest))
  }
}

// Puts each of `paired` where its partner is in `reordered`.
pub spec fn realigned(proposed: [Area], paired: [Area], reordered: [Area]) -> [Area] {
  decreases reordered.size

  first = reordered.first() else return []
  at = proposed.find(first) else return []
  if at >= paired.size { return [] }
  [paired[at]] + realigned(proposed.without(at), paired.without(at), reordered[1..])
}

pub proof fn same_movers_in_any_order(proposed: [Area], paired: [Area], reordered: [Area]) {
  spec other = realigned(proposed, paired, reordered)

  require proposed.size == paired.size, is_permutation(reordered, proposed)
  decreases reordered.size

  claim is_permutation(other, paired) and movers(reordered, other) == movers(proposed, paired)

  if reordered.size > 0 {
    at = proposed.find(reordered[0]) else 0
    same_movers_in_any_order(proposed.without(at), paired.without(at), reordered[1..])
    others = realigned(proposed.without(at), paired.without(at), reordered[1..])
    one_and_the_others(paired, at, others)
    movers_without(proposed, paired, at)
  }
}

pub proof fn no_fewer_in_any_order(
  suburb: Suburb,
  proposed: [Area],
  map: [Area],
  other_proposed: [Area],
  other_map: [Area],
  people: Int,
) {
  require proposed.size == map.size,
    is_permutation(other_proposed, proposed),
    is_permutation(other_map, map)
  require moves_at_least(suburb, other_proposed, other_map, people)
  claim moves_at_least(suburb, proposed, map, people)

  prove every paired: List<Area> {
    if is_permutation(paired, map) { people <= people_moved(suburb, proposed, paired) }
  } by {
    same_movers_in_any_order(proposed, paired, other_proposed)
  }
}
