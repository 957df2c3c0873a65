// Why tallying the paths from both ends counts each map once, with its own score.
import ../areas { Area }
import ../atlas { Stage, Step }
import ../measures { Bond }
import ../savings { Savings, saved, saved_by }
import ../tally {
  Bucket, Cutoff, Tally, finished_below, has_sum, is_rising, joined_below, paths_below,
  scores_below,
}
import ./paths { are_in_range, through_any }
import ./listings

// What each way to finish adds to a map's score.
pub spec fn rests_of(finishes: [List<Area>], bonds: [Bond]) -> [Int] {
  finishes.map(finish => -saved_by(bonds, finish))
}

pub spec fn rests_through(steps: [Step], below: [Stage], amounts: Savings) -> [Int] {
  rests_of(through_any(steps, amounts.wards, below), amounts.bonds)
}

pub spec fn is_tail_of(tail: [Bucket], rests: [Int]) -> Bool {
  every cutoff: Cutoff {
    paths_below(tail, cutoff.value) == scores_below(rests, cutoff.value)
  }
}

pub spec fn are_tails_of(tails: [Tally], layer: [Stage], bonds: [Bond]) -> Bool {
  tails.size == layer.size and every at, tail in tails {
    is_rising(tail) and is_tail_of(tail, rests_of(layer[at].finishes, bonds))
  }
}

// How many whole paths are below the cutoff, if `heads` lead to the layer's stages.
pub spec fn whole_below(heads: [Tally], layer: [Stage], bonds: [Bond], cutoff: Int) -> Int {
  if heads.size == 0 or heads.size > layer.size { return 0 }
  at = heads.size - 1
  whole_below(heads[..at], layer, bonds, cutoff)
    + finished_below(heads[at], rests_of(layer[at].finishes, bonds), cutoff)
}

// The same, with tails in place of the ways to finish.
pub spec fn all_joined_below(heads: [Tally], tails: [Tally], cutoff: Int) -> Int {
  if heads.size == 0 or heads.size > tails.size { return 0 }
  at = heads.size - 1
  all_joined_below(heads[..at], tails, cutoff) + joined_below(heads[at], tails[at], cutoff)
}

// A step lowers the score of each way through it by what its ward saves.
pub proof fn rests_of_one_more(
  steps: [Step],
  below: [Stage],
  amounts: Savings,
  at: Int,
  cutoff: Int,
) {
  require are_in_range(steps, amounts.wards, below), 0 <= at < steps.size
  claim scores_below(rests_through(steps[..at + 1], below, amounts), cutoff)
    == scores_below(rests_through(steps[..at], below, amounts), cutoff) + scores_below(
      rests_of(below[steps[at].next].finishes, amounts.bonds),
      cutoff + amounts.per_ward[steps[at].ward],
    )

  rests_starting_with(
    amounts.wards[steps[at].ward],
    below[steps[at].next].finishes,
    amounts.bonds,
    cutoff,
  )
}

proof fn rests_starting_with(ward: Area, finishes: [List<Area>], bonds: [Bond], cutoff: Int) {
  claim scores_below(rests_of(listings.starting_with(ward, finishes), bonds), cutoff)
    == scores_below(rests_of(finishes, bonds), cutoff + saved(bonds, ward))

  if finishes.last() is some(last) {
    earlier = finishes[..finishes.size - 1]
    rests_starting_with(ward, earlier, bonds, cutoff)
    prove listings.starting_with(ward, finishes)
      == listings.starting_with(ward, earlier) + [[ward] + last]
    prove finishes == earlier + [last]
  }
}

pub proof fn head_through_one_more(
  head: [Bucket],
  steps: [Step],
  below: [Stage],
  amounts: Savings,
  at: Int,
  cutoff: Int,
) {
  require are_in_range(steps, amounts.wards, below), 0 <= at < steps.size
  claim finished_below(head, rests_through(steps[..at + 1], below, amounts), cutoff)
    == finished_below(head, rests_through(steps[..at], below, amounts), cutoff) + finished_below(
      head,
      rests_of(below[steps[at].next].finishes, amounts.bonds),
      cutoff + amounts.per_ward[steps[at].ward],
    )

  if head.last() is some(last) {
    head_through_one_more(head[..head.size - 1], steps, below, amounts, at, cutoff)
    rests_of_one_more(steps, below, amounts, at, cutoff - last.score)
  }
}

// A step into a stage, as the position of the stage that it's from and of the ward that it draws.
pub type Arrival = (u32, u32)

pub spec fn arriving_below(
  arrivals: [Arrival],
  heads: [Tally],
  amounts: Savings,
  rests: [Int],
  cutoff: Int,
) -> Int {
  arrivals.sum(((from, ward)) => {
    if from >= heads.size or ward >= amounts.per_ward.size {
      0
    } else {
      finished_below(heads[from], rests, cutoff + amounts.per_ward[ward])
    }
  })
}

pub spec fn all_arriving_below(
  arrivals: [List<Arrival>],
  heads: [Tally],
  below: [Stage],
  amounts: Savings,
  cutoff: Int,
) -> Int {
  if arrivals.size == 0 or arrivals.size > below.size { return 0 }
  at = arrivals.size - 1
  all_arriving_below(arrivals[..at], heads, below, amounts, cutoff) + arriving_below(
    arrivals[at],
    heads,
    amounts,
    rests_of(below[at].finishes, amounts.bonds),
    cutoff,
  )
}

pub proof fn none_arriving(
  arrivals: [List<Arrival>],
  heads: [Tally],
  below: [Stage],
  amounts: Savings,
  cutoff: Int,
) {
  require every each in arrivals { each.size == 0 }
  claim all_arriving_below(arrivals, heads, below, amounts, cutoff) == 0

  if arrivals.size > 0 {
    none_arriving(arrivals[..arrivals.size - 1], heads, below, amounts, cutoff)
  }
}

pub proof fn one_more_arriving(
  arrivals: [List<Arrival>],
  heads: [Tally],
  below: [Stage],
  amounts: Savings,
  cutoff: Int,
  at: Int,
  arrival: Arrival,
) {
  require 0 <= at < arrivals.size <= below.size
  claim all_arriving_below(
    arrivals.with_item_at(at, arrivals[at] + [arrival]),
    heads,
    below,
    amounts,
    cutoff,
  )
    == all_arriving_below(arrivals, heads, below, amounts, cutoff) + arriving_below(
      [arrival],
      heads,
      amounts,
      rests_of(below[at].finishes, amounts.bonds),
      cutoff,
    )

  last = arrivals.size - 1
  if at < last {
    one_more_arriving(arrivals[..last], heads, below, amounts, cutoff, at, arrival)
  }
}

pub proof fn all_have_arrived(
  lower: [Tally],
  arrivals: [List<Arrival>],
  heads: [Tally],
  below: [Stage],
  amounts: Savings,
  cutoff: Int,
) {
  require lower.size == arrivals.size <= below.size
  require every at, head in lower {
    every asked: tally.Question {
      finished_below(head, asked.rests, asked.cutoff)
        == arriving_below(arrivals[at], heads, amounts, asked.rests, asked.cutoff)
    }
  }

  claim whole_below(lower, below, amounts.bonds, cutoff)
    == all_arriving_below(arrivals, heads, below, amounts, cutoff)

  if lower.size > 0 {
    at = lower.size - 1
    all_have_arrived(lower[..at], arrivals[..at], heads, below, amounts, cutoff)
  }
}

pub proof fn halves_meet(
  heads: [Tally],
  tails: [Tally],
  layer: [Stage],
  bonds: [Bond],
  cutoff: Int,
) {
  require are_tails_of(tails, layer, bonds), heads.size <= layer.size
  claim all_joined_below(heads, tails, cutoff) == whole_below(heads, layer, bonds, cutoff)

  if heads.size > 0 {
    at = heads.size - 1
    halves_meet(heads[..at], tails, layer, bonds, cutoff)
  }
}

pub spec fn is_a_score(heads: [Tally], tails: [Tally], score: Int) -> Bool {
  any at in 0..min(heads.size, tails.size) { has_sum(heads[at], tails[at], score) }
}

proof fn rises_at_a_score(heads: [Tally], tails: [Tally], score: Int) {
  require heads.size <= tails.size
  claim all_joined_below(heads, tails, score) <= all_joined_below(heads, tails, score + 1)
  claim (all_joined_below(heads, tails, score) < all_joined_below(heads, tails, score + 1))
    == is_a_score(heads, tails, score)

  if heads.size > 0 {
    at = heads.size - 1
    rises_at_a_score(heads[..at], tails, score)
    tally.rises_at_a_sum(heads[at], tails[at], score)
  }
}

pub spec fn are_halves_of(heads: [Tally], tails: [Tally], scores: [Int]) -> Bool {
  heads.size == tails.size and every cutoff: Cutoff {
    all_joined_below(heads, tails, cutoff.value) == scores_below(scores, cutoff.value)
  }
}

// The scores are exactly those that a head and a tail add up to.
pub proof fn scores_are_sums(heads: [Tally], tails: [Tally], scores: [Int], score: Int) {
  require are_halves_of(heads, tails, scores)
  claim scores.has(score) == is_a_score(heads, tails, score)

  rises_at_a_score(heads, tails, score)
}
