// How the scores of all the maps are spread, worked out exactly without visiting each map.
//
// A map's score is a sum along its path through the atlas. Lengths make nearly every sum different,
// so tallying whole paths would take as long as listing the maps. Instead the paths are tallied
// from both ends, as far as a layer in the middle, where the halves can be counted in pairs.
import ./areas { Area }
import ./atlas { Atlas, Stage }
import ./measures { Bond, weight_split }
import ./proofs/halves {
  Arrival, all_arriving_below, all_joined_below, are_halves_of, are_tails_of, arriving_below,
  is_tail_of, rests_of, rests_through, whole_below,
}
import ./proofs/paths { is_linked }
import ./savings { Savings }
import ./tally {
  Bucket, Cutoff, Question, Tally, add_paths, finished_below, is_rising, paths_below, scores_below,
}

// For each stage in the middle layer, the paths that lead to it and the paths that finish from it.
pub type Spread {
  heads: List<Tally>,
  tails: List<Tally>,
  pub readonly maps: ProofOnly<List<List<Area>>>,
  pub readonly bonds: ProofOnly<List<Bond>>,
}
  claim are_halves_of(@heads, @tails, scores_of(@maps, @bonds))
  claim every head in @heads { is_rising(head) }
  claim every tail in @tails { is_rising(tail) }
  claim @maps.size > 0 and every score in scores_of(@maps, @bonds) { 0 <= score <= Int.max_value() }

pub spec fn scores_of(maps: [List<Area>], bonds: [Bond]) -> [Int] {
  maps.map(map => weight_split(bonds, map))
}

pub spec fn Spread.scores(self) -> [Int] { scores_of(@maps, @bonds) }

pub fn Spread.new(atlas: Atlas, bonds: [Bond]) -> Spread {
  require atlas.map_count() > 0
  claim result.maps == atlas.maps() and result.bonds == bonds

  amounts = Savings.new(atlas.wards, bonds)
  total = bonds.sum(bond => bond.weight)
  var heads: List<Tally> = [[Bucket { score: total, paths: 1 }]]
  var tails: List<Tally> = [[Bucket { score: 0, paths: 1 }]]
  var top = atlas.ward_count(), bottom = 0

  spec scores = scores_of(atlas.maps(), bonds)
  proof savings.scores_of_maps(atlas.suburb, atlas.maps(), bonds)
  prove every cutoff: Cutoff {
    whole_below(heads, atlas.layers[top], bonds, cutoff.value) == scores_below(scores, cutoff.value)
  } by {
    unfold whole_below(heads, atlas.layers[top], bonds, cutoff.value) 2
    prove scores_below(rests_of(atlas.maps(), bonds), cutoff.value - total)
      == scores_below(scores, cutoff.value)
  }

  while top > bottom {
    invariant 0 <= bottom <= top < atlas.layers.size
    invariant are_tails_of(tails, atlas.layers[bottom], bonds)
    invariant heads.size == atlas.layers[top].size and every head in heads { is_rising(head) }
    invariant every cutoff: Cutoff {
      whole_below(heads, atlas.layers[top], bonds, cutoff.value)
        == scores_below(scores, cutoff.value)
    }

    upper = atlas.layers[top]
    lower = atlas.layers[bottom + 1]
    if work_to_extend_heads(heads, upper) < work_to_extend_tails(tails, lower) {
      top -= 1
      heads = extend_heads(heads, upper, atlas.layers[top], amounts)
    } else {
      tails = lower.map(stage => tail_from(stage, atlas.layers[bottom], tails, amounts))
      bottom += 1
    }
  }

  prove every cutoff: Cutoff {
    all_joined_below(heads, tails, cutoff.value) == scores_below(scores, cutoff.value)
  } by {
    halves.halves_meet(heads, tails, atlas.layers[top], bonds, cutoff.value)
  }

  Spread { heads, tails, maps: proof_only(atlas.maps()), bonds: proof_only(bonds) }
}

fn work_to_extend_heads(heads: [Tally], layer: [Stage]) -> Int {
  var work = 0
  for position, stage in layer { work += heads[position].size * stage.steps.size }
  work
}

fn work_to_extend_tails(tails: [Tally], layer: [Stage]) -> Int {
  layer.sum(stage => stage.steps.sum(step => tails[step.next].size))
}

fn extend_heads(heads: [Tally], layer: [Stage], below: [Stage], amounts: Savings) -> List<Tally> {
  proved require heads.size == layer.size,
    every stage in layer { is_linked(stage, amounts.wards, below) }
  claim result.size == below.size and every head in result { is_rising(head) }
  claim every cutoff: Cutoff {
    whole_below(result, below, amounts.bonds, cutoff.value)
      == whole_below(heads, layer, amounts.bonds, cutoff.value)
  }

  var arrivals = List.filled(below.size, List<Arrival>())
  prove every cutoff: Cutoff {
    all_arriving_below(arrivals, heads, below, amounts, cutoff.value) == 0
  } by {
    halves.none_arriving(arrivals, heads, below, amounts, cutoff.value)
  }

  for position, stage in layer {
    invariant arrivals.size == below.size
    invariant every cutoff: Cutoff {
      all_arriving_below(arrivals, heads, below, amounts, cutoff.value)
        == whole_below(heads[..position], layer, amounts.bonds, cutoff.value)
    }

    proof unfold is_linked(stage, amounts.wards, below)
    prove heads[..position + 1][..position] == heads[..position]
    for at, step in stage.steps {
      invariant arrivals.size == below.size
      invariant every cutoff: Cutoff {
        all_arriving_below(arrivals, heads, below, amounts, cutoff.value)
          == whole_below(heads[..position], layer, amounts.bonds, cutoff.value) + finished_below(
            heads[position],
            rests_through(stage.steps[..at], below, amounts),
            cutoff.value,
          )
      }

      spec before = arrivals
      arrivals[step.next].push((u32(position), step.ward))
      prove every cutoff: Cutoff {
        all_arriving_below(arrivals, heads, below, amounts, cutoff.value)
          == whole_below(heads[..position], layer, amounts.bonds, cutoff.value) + finished_below(
            heads[position],
            rests_through(stage.steps[..at + 1], below, amounts),
            cutoff.value,
          )
      } by {
        halves.one_more_arriving(
          before,
          heads,
          below,
          amounts,
          cutoff.value,
          step.next,
          (u32(position), step.ward),
        )
        halves.head_through_one_more(heads[position], stage.steps, below, amounts, at, cutoff.value)
      }
    }
  }

  lower = arrivals.map(steps => head_from(steps, heads, amounts))
  prove every cutoff: Cutoff {
    whole_below(lower, below, amounts.bonds, cutoff.value)
      == all_arriving_below(arrivals, heads, below, amounts, cutoff.value)
  } by {
    halves.all_have_arrived(lower, arrivals, heads, below, amounts, cutoff.value)
  }

  lower
}

fn head_from(arrivals: [Arrival], heads: [Tally], amounts: Savings) -> Tally {
  claim is_rising(result)
  claim every asked: Question {
    finished_below(result, asked.rests, asked.cutoff)
      == arriving_below(arrivals, heads, amounts, asked.rests, asked.cutoff)
  }

  var buckets = List<Bucket>()
  for (from, ward) in arrivals { add_paths(edit buckets, heads[from], amounts.per_ward[ward]) }

  tally.of(buckets)
}

fn tail_from(stage: Stage, below: [Stage], tails: [Tally], amounts: Savings) -> Tally {
  proved require is_linked(stage, amounts.wards, below), are_tails_of(tails, below, amounts.bonds)
  claim is_rising(result) and is_tail_of(result, rests_of(stage.finishes, amounts.bonds))

  var buckets = List<Bucket>()
  for at, step in stage.steps {
    invariant is_tail_of(buckets, rests_through(stage.steps[..at], below, amounts))

    add_paths(edit buckets, tails[step.next], amounts.per_ward[step.ward])
    prove every cutoff: Cutoff {
      paths_below(buckets, cutoff.value)
        == scores_below(rests_through(stage.steps[..at + 1], below, amounts), cutoff.value)
    } by {
      halves.rests_of_one_more(stage.steps, below, amounts, at, cutoff.value)
    }
  }

  tally.of(buckets)
}

pub fn Spread.lowest(self) -> Int {
  claim @scores().has(result) and every score in @scores() { result <= score }

  var lowest = Int.max_value()
  for at, head in @heads {
    invariant lowest == Int.max_value() or halves.is_a_score(@heads, @tails, lowest)
    invariant every done in 0..at {
      every first in @heads[done] {
        every second in @tails[done] { lowest <= first.score + second.score }
      }
    }

    lowest = min(lowest, head[0].score + @tails[at][0].score)
  }

  prove every score in @scores() { lowest <= score } by {
    halves.scores_are_sums(@heads, @tails, @scores(), score)
  }

  lowest
}

pub fn Spread.highest(self) -> Int {
  claim @scores().has(result) and every score in @scores() { result >= score }

  var highest = 0
  for at, head in @heads {
    invariant highest == 0 or halves.is_a_score(@heads, @tails, highest)
    invariant every done in 0..at {
      every first in @heads[done] {
        every second in @tails[done] { highest >= first.score + second.score }
      }
    }

    tail = @tails[at]
    highest = max(highest, head[head.size - 1].score + tail[tail.size - 1].score)
  }

  prove every score in @scores() { highest >= score } by {
    halves.scores_are_sums(@heads, @tails, @scores(), score)
  }

  highest
}

pub fn Spread.maps_below(self, score: Int) -> Int {
  claim result == scores_below(@scores(), score)

  var maps = 0
  for at, head in @heads {
    invariant maps == all_joined_below(@heads[..at], @tails, score)

    maps += tally.count_joined_below(head, @tails[at], score)
  }

  maps
}
