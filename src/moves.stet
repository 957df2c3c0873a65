// What it takes to turn a proposal into a map.
import ./areas { Area, Place }
import ./judge
import ./pairing
import ./proofs/pairings
import ./proofs/shapes
import ./suburb { Suburb }
import ./terrain { Terrain }

// `from` and `to` are positions in the proposal's list of wards.
pub data Move { place: Place, from: Size, to: Size }

pub spec fn Move.is_between(self, before: [Area], after: [Area]) -> Bool {
  @from != @to
    and before.get(@from) is some(left)
    and after.get(@to) is some(joined)
    and areas.has(left, @place)
    and areas.has(joined, @place)
}

// `wards` are the map's, in the order of their partners. `moves` are in the order of their places.
pub data Changes { wards: List<Area>, moves: List<Move>, people: Int }

// The ward at `index`, after each move has taken its neighborhood out of one ward and into another.
pub spec fn after_moves(ward: Area, index: Int, moves: [Move]) -> Area {
  last = moves.last() else return ward
  before = after_moves(ward, index, moves[..moves.size - 1])
  if last.to == index { return before | areas.only(last.place) }
  if last.from == index { before & ~areas.only(last.place) } else { before }
}

pub fn Changes.new(suburb: Suburb, proposed: [Area], map: [Area]) -> Changes {
  require judge.is_complete(suburb, proposed), judge.is_complete(suburb, map)
  claim pairing.is_best(suburb, proposed, map, result.wards)
  claim pairing.is_fewest(suburb, proposed, map, result.people)

  // The moves turn the proposal into exactly the map.
  claim result.wards.size == proposed.size and every index, ward in proposed {
    after_moves(ward, index, result.moves) == result.wards[index]
  }

  // Each is a real move of a different neighborhood, and their people add up to the total.
  claim every move in result.moves { move.is_between(proposed, result.wards) }
  claim every j in 0..result.moves.size {
    every i in 0..j { result.moves[i].place < result.moves[j].place }
  }

  claim result.people == result.moves.sum(move => suburb.residents(areas.only(move.place)))

  proof pairings.complete_wards_are_apart(suburb, proposed)
  wards = pairing.best(Terrain.new(suburb), proposed, map)
  proof pairings.complete_in_any_order(suburb, map, wards)
  spec moved = pairing.movers(proposed, wards)
  var moves = List<Move>(), people = 0
  proof shapes.residents_are_bounded(suburb, 0)
  for place, neighborhood in suburb.neighborhoods {
    // The moves so far have put each earlier neighborhood where the map has it.
    invariant every index, ward in proposed {
      after_moves(ward, index, moves) == half_moved(ward, wards[index], place)
    }

    invariant people == suburb.residents(moved & areas.first(place))

    (from, to) = (home_of(place, proposed), home_of(place, wards))
    proof pairings.moves_if_its_ward_differs(proposed, wards, place, from)
    proof one_more_resident(suburb, moved, place)
    if from != to {
      moves.push(Move { place, from, to })
      people += neighborhood.population
    }

    prove every index, ward in proposed {
      after_moves(ward, index, moves) == half_moved(ward, wards[index], place + 1)
    } by {
      one_more_moved(ward, wards[index], place)
    }
  }

  proof pairings.movers_are_within(proposed, wards, suburb.everywhere())
  prove every index, ward in proposed {
    half_moved(ward, wards[index], suburb.neighborhoods.size) == wards[index]
  } by {
    prove areas.is_within(ward, suburb.everywhere())
      and areas.is_within(wards[index], suburb.everywhere())
  }

  Changes { wards, moves, people }
}

fn home_of(place: Place, wards: [Area]) -> Size {
  proved require pairing.are_apart(wards)
  claim result < wards.size
    and every index, ward in wards { areas.has(ward, place) == (index == result) }

  wards.find_where(ward => areas.has(ward, place)) else panic("every neighborhood has a ward")
}

// A ward in which only the first `count` places have moved.
spec fn half_moved(before: Area, after: Area, count: Int) -> Area {
  require 0 <= count <= areas.max_places

  (after & areas.first(count)) | (before & ~areas.first(count))
}

proof fn one_more_moved(before: Area, after: Area, place: Place) {
  spec so_far = half_moved(before, after, place)

  claim half_moved(before, after, place + 1)
    == if areas.has(before, place) == areas.has(after, place) {
      so_far
    } else if areas.has(after, place) {
      so_far | areas.only(place)
    } else {
      so_far & ~areas.only(place)
    }
}

proof fn one_more_resident(suburb: Suburb, area: Area, place: Place) {
  require place < suburb.neighborhoods.size
  claim suburb.residents(areas.only(place)) == suburb.neighborhoods[place].population
  claim suburb.residents(area & areas.first(place + 1))
    == suburb.residents(area & areas.first(place))
      + if areas.has(area, place) { suburb.neighborhoods[place].population } else { 0 }

  shapes.residents_of_one(suburb, place)

  shapes.residents_add_up(suburb, area & areas.first(place), areas.only(place))
  prove (area & areas.first(place + 1))
    == if areas.has(area, place) {
      (area & areas.first(place)) | areas.only(place)
    } else {
      area & areas.first(place)
    }
}
