// Pairs each of a proposal's wards with a different ward of a map, so that the fewest people move.
// A pairing is the map's wards in another order, with each at the position of its partner.
import ./areas { Area }
import ./assignment
import ./suburb { Suburb }
import ./terrain { Terrain }

// A pairing's cost counts the people that it moves, and then the neighborhoods. So one person costs
// more than all of the neighborhoods.
const person_cost = areas.max_places + 1

fn cost_of(terrain: Terrain, before: Area, after: Area) -> Int {
  leaving = before & ~after
  terrain.population(leaving) * person_cost + leaving.count_ones()
}

// No pairing costs less than this, whatever the prices are. Each proposed ward pays its price, and
// each of the map's wards then picks its cheapest partner, even if another has picked it too.
fn floor(terrain: Terrain, proposed: [Area], prices: [Int], map: [Area]) -> Int {
  prices.sum() + map.sum(ward => charge_for(terrain, proposed, prices, ward))
}

fn charge_for(terrain: Terrain, proposed: [Area], prices: [Int], ward: Area) -> Int {
  var least = Int.max_value()
  for index, partner in proposed {
    least = min(least, cost_of(terrain, partner, ward) - prices[index])
  }

  least
}

// The least that any pairing costs, and the prices whose floor that is.
data Cheapest { cost: Int, prices: List<Int> }

fn cheapest(terrain: Terrain, proposed: [Area], map: [Area]) -> Cheapest {
  var costs = List<Int>()
  for partner in proposed {
    for ward in map { costs.push(cost_of(terrain, partner, ward)) }
  }

  found = assignment.solve(map.size, costs)
  paired = found.columns.map(column => map[column])
  var cost = 0
  for index, partner in proposed { cost += cost_of(terrain, partner, paired[index]) }

  if paired.sorted() != map.sorted() or cost != floor(terrain, proposed, found.prices, map) {
    panic("the solver's answer is a pairing, and no other costs less")
  }

  Cheapest { cost, prices: take found.prices }
}

// Returns the pairing that moves the fewest people, and then the fewest neighborhoods. If several
// do, the first proposed ward takes the earliest of `map` that it can, then the second, and so on.
pub fn best(terrain: Terrain, proposed: [Area], map: [Area]) -> List<Area> {
  require proposed.size == map.size

  first = proposed.first() else return []
  costs = List.filled_by(map.size, at => {
    cost_of(terrain, first, map[at]) + cheapest(terrain, proposed[1..], all_but(map, at)).cost
  })

  chosen = costs.find_min_by(cost => cost) else panic("the map has a ward")
  [map[chosen]] + best(terrain, proposed[1..], all_but(map, chosen))
}

fn all_but(wards: [Area], at: Int) -> List<Area> { wards[..at] + wards[at + 1..] }

data Charge { ward: Area, amount: Int }

// Measures how far each of many maps is from one proposal. Maps with nearby numbers share most of
// their wards, so the prices from pairing one give the next a high floor, with few new charges.
pub type Gauge {
  terrain: Terrain,
  proposed: List<Area>,
  prices: List<Int>,
  charges: List<Charge?>,  // For each ward of the last map, at these prices.
}

pub fn Gauge.new(suburb: Suburb, proposed: [Area]) -> Gauge {
  Gauge {
    terrain: Terrain.new(suburb),
    proposed,
    prices: List.filled(proposed.size, 0),
    charges: List.filled(proposed.size, none),
  }
}

// No pairing moves fewer people than this, which is much quicker to find than the fewest.
pub fn Gauge.at_least(edit self, map: [Area]) -> Int {
  var total = @prices.sum()
  for index, ward in map { total += @charge_at(index, ward) }
  total.floor_div(person_cost)
}

fn Gauge.charge_at(edit self, index: Int, ward: Area) -> Int {
  if @charges[index] is some(known) and known.ward == ward { return known.amount }

  amount = charge_for(@terrain, @proposed, @prices, ward)
  @charges[index] = Charge { ward, amount }
  amount
}

pub fn Gauge.fewest(edit self, map: [Area]) -> Int {
  Cheapest { cost, prices } = cheapest(@terrain, @proposed, map)
  (@prices, @charges) = (prices, List.filled(map.size, none))
  cost / person_cost
}
