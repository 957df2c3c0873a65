// Finds the map that has the lowest score, without visiting each map.
import ./areas { Area }
import ./atlas { Atlas, Stage }
import ./measures { Bond, weight_split }
import ./proofs/paths { is_linked, through_any }
import ./savings { Savings, saved_by }

// The best way to finish from a stage, and how many of the ways come before it.
data Best { saving: Int, maps_before: Int }

spec fn Best.is_first_in(self, finishes: [List<Area>], bonds: [Bond]) -> Bool {
  0 <= @maps_before < finishes.size
    and saved_by(bonds, finishes[@maps_before]) == @saving
    and every index, finish in finishes {
      saved_by(bonds, finish) + Int(index < @maps_before) <= @saving
    }
}

spec fn are_the_bests(bests: [Best], layer: [Stage], bonds: [Bond]) -> Bool {
  bests.size == layer.size
    and every at, stage in layer { bests[at].is_first_in(stage.finishes, bonds) }
}

// Returns the lowest number of any map that has the lowest score.
pub fn best_map(atlas: Atlas, bonds: [Bond]) -> Int {
  require atlas.map_count() > 0
  claim 1 <= result <= atlas.maps().size
  claim every index, map in atlas.maps() {
    weight_split(bonds, atlas.maps()[result - 1]) + Int(index < result - 1)
      <= weight_split(bonds, map)
  }

  amounts = Savings.new(atlas.wards, bonds)
  var bests: List<Best> = [Best { saving: 0, maps_before: 0 }]
  for left in 1..atlas.layers.size {
    invariant are_the_bests(bests, atlas.layers[left - 1], bonds)

    bests =
      atlas.layers[left].map(stage => best_from(stage, atlas.layers[left - 1], bests, amounts))
  }

  proof savings.scores_of_maps(atlas.suburb, atlas.maps(), bonds)
  bests[0].maps_before + 1
}

fn best_from(stage: Stage, below: [Stage], bests: [Best], amounts: Savings) -> Best {
  proved require is_linked(stage, amounts.wards, below), are_the_bests(bests, below, amounts.bonds)
  claim result.is_first_in(stage.finishes, amounts.bonds)

  var best = Best { saving: -1, maps_before: 0 }, skipped = 0
  for at, step in stage.steps {
    spec earlier = through_any(stage.steps[..at], amounts.wards, below)

    invariant skipped == earlier.size
    invariant if skipped == 0 { best.saving < 0 } else { best.is_first_in(earlier, amounts.bonds) }

    rest = bests[step.next]
    saving = amounts.per_ward[step.ward] + rest.saving
    spec added = paths.through(step, amounts.wards, below)
    prove through_any(stage.steps[..at + 1], amounts.wards, below) == earlier + added
    prove every index, finish in below[step.next].finishes {
      saved_by(amounts.bonds, added[index])
        == amounts.per_ward[step.ward] + saved_by(amounts.bonds, finish)
    }

    if saving > best.saving {
      best = Best { saving, maps_before: skipped + rest.maps_before }
    }

    skipped += below[step.next].maps
  }

  best
}
