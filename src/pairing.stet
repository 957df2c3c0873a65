// Pairs each of a proposal's wards with a different ward of a map, so that the fewest people move.
// A pairing is the map's wards in another order, with each at the position of its partner.
import ./areas { Area }
import ./assignment
import ./judge
import ./proofs/pairings { charge, floor_at, total_cost, weight }
import ./proofs/shapes
import ./suburb { Suburb }
import ./terrain { Terrain }

pub spec fn are_apart(wards: [Area]) -> Bool {
  every j in 0..wards.size {
    every i in 0..j { (wards[i] & wards[j]) == 0 }
  }
}

// A neighborhood moves if it isn't in the ward that's paired with its old one.
pub spec fn movers(proposed: [Area], paired: [Area]) -> Area {
  if proposed.size == 0 or paired.size == 0 { return 0 }
  (proposed[0] & ~paired[0]) | movers(proposed[1..], paired[1..])
}

pub spec fn people_moved(suburb: Suburb, proposed: [Area], paired: [Area]) -> Int {
  suburb.residents(movers(proposed, paired))
}

pub spec fn moves_at_least(suburb: Suburb, proposed: [Area], map: [Area], people: Int) -> Bool {
  every paired: List<Area> {
    if is_permutation(paired, map) { people <= people_moved(suburb, proposed, paired) }
  }
}

// Some pairing moves this many people, and none moves fewer.
pub spec fn is_fewest(suburb: Suburb, proposed: [Area], map: [Area], people: Int) -> Bool {
  moves_at_least(suburb, proposed, map, people) and any paired: List<Area> {
    is_permutation(paired, map) and people == people_moved(suburb, proposed, paired)
  }
}

// Nobody is counted as moving just because the wards are listed in another order.
pub proof fn order_changes_nothing(
  suburb: Suburb,
  proposed: [Area],
  map: [Area],
  people: Int,
  other_proposed: [Area],
  other_map: [Area],
  other_people: Int,
) {
  require proposed.size == map.size,
    is_permutation(other_proposed, proposed),
    is_permutation(other_map, map)
  require is_fewest(suburb, proposed, map, people),
    is_fewest(suburb, other_proposed, other_map, other_people)
  claim people == other_people

  pairings.no_fewer_in_any_order(suburb, proposed, map, other_proposed, other_map, other_people)
  pairings.no_fewer_in_any_order(suburb, other_proposed, other_map, proposed, map, people)
}

// Where two pairings first differ, `a` has the ward that a map's report numbers first.
pub spec fn comes_first(a: [Area], b: [Area]) -> Bool {
  if a.size == 0 or b.size == 0 { return true }
  if a[0] == b[0] { comes_first(a[1..], b[1..]) } else { areas.lowest(a[0]) <= areas.lowest(b[0]) }
}

// No other pairing moves fewer people, or as many in fewer neighborhoods, or ties and comes first.
pub spec fn is_best(suburb: Suburb, proposed: [Area], map: [Area], paired: [Area]) -> Bool {
  people = people_moved(suburb, proposed, paired)
  places = movers(proposed, paired).count_ones()
  is_permutation(paired, map) and every other: List<Area> {
    if is_permutation(other, map) and people_moved(suburb, proposed, other) <= people {
      people_moved(suburb, proposed, other) == people
        and movers(proposed, other).count_ones() >= places
        and (movers(proposed, other).count_ones() > places or comes_first(paired, other))
    }
  }
}

// A pairing's cost counts the people that it moves, and then the neighborhoods. So one person costs
// more than all of the neighborhoods.
pub const person_cost = areas.max_places + 1

fn cost_of(terrain: Terrain, before: Area, after: Area) -> Int {
  claim result == weight(terrain.suburb, before & ~after)

  leaving = before & ~after
  terrain.population(leaving) * person_cost + leaving.count_ones()
}

// No pairing costs less than this, whatever the prices are. Each proposed ward pays its price, and
// each of the map's wards then picks its cheapest partner, even if another has picked it too.
fn floor(terrain: Terrain, proposed: [Area], prices: [Int], map: [Area]) -> Int {
  require prices.size == proposed.size
  claim result == floor_at(terrain.suburb, proposed, prices, map)

  var total = prices.sum()
  for ward in map { total += charge_for(terrain, proposed, prices, ward) }
  total
}

fn charge_for(terrain: Terrain, proposed: [Area], prices: [Int], ward: Area) -> Int {
  proved require prices.size == proposed.size
  claim result == charge(terrain.suburb, proposed, prices, ward)

  var least = Int.max_value()
  for index, partner in proposed {
    least = min(least, cost_of(terrain, partner, ward) - prices[index])
  }

  least
}

// A pairing that costs the least, and the prices whose floor is that cost.
data Cheapest { paired: List<Area>, cost: Int, prices: List<Int> }

fn cheapest(terrain: Terrain, proposed: [Area], map: [Area]) -> Cheapest {
  spec suburb = terrain.suburb
  require proposed.size == map.size
  claim is_permutation(result.paired, map) and result.prices.size == proposed.size
  claim result.cost == total_cost(suburb, proposed, result.paired)
  claim every other: List<Area> {
    if is_permutation(other, map) { result.cost <= total_cost(suburb, proposed, other) }
  } by {
    pairings.floor_is_below(suburb, proposed, result.prices, map, other)
  }

  var costs = List<Int>()
  for partner in proposed {
    for ward in map { costs.push(cost_of(terrain, partner, ward)) }
  }

  found = assignment.solve(map.size, costs)
  paired = found.columns.map(column => map[column])
  var cost = 0
  for index, partner in proposed {
    invariant cost + total_cost(suburb, proposed[index..], paired[index..])
      == total_cost(suburb, proposed, paired)

    cost += cost_of(terrain, partner, paired[index])
  }

  if paired.sorted() != map.sorted() or cost != floor(terrain, proposed, found.prices, map) {
    panic("the solver's answer is a pairing, and no other costs less")
  }

  Cheapest { paired, cost, prices: take found.prices }
}

// Returns the pairing that moves the fewest people, and then the fewest neighborhoods. If several
// do, the first proposed ward takes the lowest ward number that it can, then the second, and so on.
pub fn best(terrain: Terrain, proposed: [Area], map: [Area]) -> List<Area> {
  spec suburb = terrain.suburb
  proved require are_apart(proposed)
  claim is_best(suburb, proposed, map, result)

  paired = first_cheapest(terrain, proposed, map)
  proof pairings.cost_is_of_the_movers(suburb, proposed, paired)
  prove every other: List<Area> {
    total_cost(suburb, proposed, other) == weight(suburb, movers(proposed, other))
  }

  paired
}

fn first_cheapest(terrain: Terrain, proposed: [Area], map: [Area]) -> List<Area> {
  spec suburb = terrain.suburb
  require proposed.size == map.size
  claim is_permutation(result, map)
  claim every other: List<Area> {
    if is_permutation(other, map) {
      total_cost(suburb, proposed, result) + Int(not comes_first(result, other))
        <= total_cost(suburb, proposed, other)
    }
  }

  if map.is_empty() { return [] }

  // A map's wards are numbered in the order of their first neighborhoods.
  options = List.filled_by(
    map.size,
    at => (cost_starting_with(terrain, proposed, map, at), areas.lowest(map[at])),
  )
  chosen = options.find_min_by(option => option) else panic("the map has a ward")
  others = first_cheapest(terrain, proposed[1..], all_but(map, chosen))
  proof pairings.one_and_the_others(map, chosen, others)
  paired = [map[chosen]] + others
  prove total_cost(suburb, proposed, paired) <= options[chosen].0
  prove every other: List<Area> {
    if is_permutation(other, map) {
      total_cost(suburb, proposed, paired) + Int(not comes_first(paired, other))
        <= total_cost(suburb, proposed, other)
    }
  } by {
    pairings.starts_with_one(map, other)
    at = map.find(other[0]) else 0
    prove options[at].0 <= total_cost(suburb, proposed, other)
  }

  paired
}

// Returns the least that a pairing costs, if the first proposed ward's partner is `map[at]`.
fn cost_starting_with(terrain: Terrain, proposed: [Area], map: [Area], at: Int) -> Int {
  spec suburb = terrain.suburb
  spec first = weight(suburb, proposed[0] & ~map[at])
  require proposed.size == map.size, 0 <= at < map.size
  claim any others: List<Area> {
    is_permutation(others, map.without(at))
      and result == first + total_cost(suburb, proposed[1..], others)
  }

  claim every others: List<Area> {
    if is_permutation(others, map.without(at)) {
      result <= first + total_cost(suburb, proposed[1..], others)
    }
  }

  cost_of(terrain, proposed[0], map[at]) + cheapest(terrain, proposed[1..], all_but(map, at)).cost
}

fn all_but(wards: [Area], at: Int) -> List<Area> { wards[..at] + wards[at + 1..] }

data Charge { ward: Area, amount: Int }

// Measures how far each of many maps is from one proposal. Maps with nearby numbers share most of
// their wards, so the prices from pairing one give the next a high floor, with few new charges.
pub type Gauge {
  pub readonly terrain: Terrain,
  pub readonly proposed: List<Area>,
  prices: List<Int>,
  charges: List<Charge?>,  // For each ward of the last map, at these prices.
}
  claim are_apart(@proposed) and @prices.size == @proposed.size
  claim every slot in @charges {
    if slot is some(known) {
      known.amount == charge(@terrain.suburb, @proposed, @prices, known.ward)
    }
  }

pub fn Gauge.new(suburb: Suburb, proposed: [Area]) -> Gauge {
  require judge.is_complete(suburb, proposed)
  claim result.terrain.suburb == suburb and result.proposed == proposed

  Gauge {
    terrain: Terrain.new(suburb),
    proposed,
    prices: List.filled(proposed.size, 0),
    charges: List.filled(proposed.size, none),
  }
}

// No pairing moves fewer people than this, which is much quicker to find than the fewest.
pub fn Gauge.at_least(edit self, map: [Area]) -> Int {
  spec suburb = old @terrain.suburb
  require map.size == @proposed.size
  claim @terrain == old @terrain and @proposed == old @proposed
  claim moves_at_least(suburb, @proposed, map, result)

  var total = @prices.sum()
  for index, ward in map {
    invariant total == floor_at(suburb, @proposed, @prices, map[..index])

    total += @charge_at(index, ward)
  }

  prove every paired: List<Area> {
    if is_permutation(paired, map) { total <= weight(suburb, movers(@proposed, paired)) }
  } by {
    pairings.floor_is_below(suburb, @proposed, @prices, map, paired)
    pairings.cost_is_of_the_movers(suburb, @proposed, paired)
  }

  total.floor_div(person_cost)
}

fn Gauge.charge_at(edit self, index: Int, ward: Area) -> Int {
  claim @terrain == old @terrain and @proposed == old @proposed and @prices == old @prices
  claim result == charge(@terrain.suburb, @proposed, @prices, ward)

  if @charges[index] is some(known) and known.ward == ward { return known.amount }

  amount = charge_for(@terrain, @proposed, @prices, ward)
  @charges[index] = Charge { ward, amount }
  amount
}

pub fn Gauge.fewest(edit self, map: [Area]) -> Int {
  spec suburb = old @terrain.suburb
  claim @terrain == old @terrain and @proposed == old @proposed
  claim is_fewest(suburb, @proposed, map, result)

  found = cheapest(@terrain, @proposed, map)
  prove every paired: List<Area> {
    total_cost(suburb, @proposed, paired) == weight(suburb, movers(@proposed, paired))
  } by {
    pairings.cost_is_of_the_movers(suburb, @proposed, paired)
  }

  prove found.cost / person_cost == people_moved(suburb, @proposed, found.paired)
  (@prices, @charges) = (found.prices, List.filled(map.size, none))
  found.cost / person_cost
}
