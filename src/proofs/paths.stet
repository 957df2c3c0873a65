// How the ways to finish from a stage are made from those of the layer below.
import ../areas { Area }
import ../atlas { Stage, Step }
import ../suburb { Suburb }
import ./divisions { is_division }
import ./listings { starting_with }

pub spec fn are_in_range(steps: [Step], wards: [Area], below: [Stage]) -> Bool {
  every step in steps { step.ward < wards.size and step.next < below.size }
}

// The ways to finish that begin with this step.
pub spec fn through(step: Step, wards: [Area], below: [Stage]) -> [List<Area>] {
  if step.ward >= wards.size or step.next >= below.size { return [] }
  starting_with(wards[step.ward], below[step.next].finishes)
}

// The ways to finish that begin with any of these steps, in the order of the steps.
pub spec fn through_any(steps: [Step], wards: [Area], below: [Stage]) -> [List<Area>] {
  last = steps.last() else return []
  through_any(steps[..steps.size - 1], wards, below) + through(last, wards, below)
}

// The steps' wards are all different and all overlap, so no map has more than one of them.
pub spec fn are_rival_steps(steps: [Step], wards: [Area]) -> Bool {
  every j in 0..steps.size {
    every i in 0..j {
      wards.get(steps[i].ward) is some(a)
        and wards.get(steps[j].ward) is some(b)
        and a != b
        and (a & b) != 0
    }
  }
}

pub spec fn is_linked(stage: Stage, wards: [Area], below: [Stage]) -> Bool {
  opaque
  are_in_range(stage.steps, wards, below)
    and are_rival_steps(stage.steps, wards)
    and stage.finishes == through_any(stage.steps, wards, below)
}

// The bottom layer has just the finished stage, and each other stage leads to the layer below it.
pub spec fn is_layered(wards: [Area], layers: [List<Stage>]) -> Bool {
  layers.size >= 2
    and layers[0].size == 1
    and layers[0][0].finishes == [[]]
    and every left in 1..layers.size {
      every stage in layers[left] { is_linked(stage, wards, layers[left - 1]) }
    }
}

// Wards and stages are only ever added at the end, which changes no path.
pub proof fn steps_stay(
  steps: [Step],
  wards: [Area],
  below: [Stage],
  more_wards: [Area],
  more_below: [Stage],
) {
  require are_in_range(steps, wards, below),
    wards.is_prefix_of(more_wards),
    below.is_prefix_of(more_below)
  claim through_any(steps, more_wards, more_below) == through_any(steps, wards, below)

  if steps.last() is some(last) {
    steps_stay(steps[..steps.size - 1], wards, below, more_wards, more_below)
  }
}

pub proof fn stays_linked(
  stage: Stage,
  wards: [Area],
  below: [Stage],
  more_wards: [Area],
  more_below: [Stage],
) {
  require is_linked(stage, wards, below),
    wards.is_prefix_of(more_wards),
    below.is_prefix_of(more_below)
  claim is_linked(stage, more_wards, more_below)
}

pub proof fn stays_layered(
  wards: [Area],
  layers: [List<Stage>],
  more_wards: [Area],
  more: [List<Stage>],
) {
  require is_layered(wards, layers), wards.is_prefix_of(more_wards)
  require more.size == layers.size, more[0] == layers[0]
  require every left in 0..layers.size { layers[left].is_prefix_of(more[left]) }
  require every left in 1..layers.size {
    every at in layers[left].size..more[left].size {
      is_linked(more[left][at], more_wards, more[left - 1])
    }
  }

  claim is_layered(more_wards, more)

  prove every left in 1..layers.size {
    every at in 0..more[left].size { is_linked(more[left][at], more_wards, more[left - 1]) }
  } by {
    if at < layers[left].size {
      stays_linked(layers[left][at], wards, layers[left - 1], more_wards, more[left - 1])
    }
  }
}

pub spec fn ways_through(steps: [Step], below: [Stage]) -> Int {
  steps.sum(step => if step.next < below.size { below[step.next].maps } else { 0 })
}

pub proof fn ways_add_up(steps: [Step], wards: [Area], below: [Stage]) {
  require are_in_range(steps, wards, below)
  claim through_any(steps, wards, below).size == ways_through(steps, below)

  if steps.size > 0 { ways_add_up(steps[..steps.size - 1], wards, below) }
}

// The ways that begin with a step come just after those of the earlier steps.
pub proof fn way_at(steps: [Step], wards: [Area], below: [Stage], at: Int, index: Int) {
  require are_in_range(steps, wards, below), 0 <= at < steps.size
  require 0 <= index < below[steps[at].next].maps
  claim 0 <= ways_through(steps[..at], below) + index < through_any(steps, wards, below).size
  claim through_any(steps, wards, below)[ways_through(steps[..at], below) + index]
    == [wards[steps[at].ward]] + below[steps[at].next].finishes[index]

  earlier = steps[..steps.size - 1]
  ways_add_up(earlier, wards, below)
  if at < earlier.size { way_at(earlier, wards, below, at, index) }
}

// Returns the position of the step that a way begins with.
pub spec fn step_of(steps: [Step], below: [Stage], index: Int) -> Int {
  claim if 0 <= index < ways_through(steps, below) {
    0 <= result < steps.size
      and ways_through(steps[..result], below) <= index < ways_through(steps[..result + 1], below)
  }

  if steps.size == 0 { return 0 }
  earlier = steps[..steps.size - 1]
  if index < ways_through(earlier, below) { step_of(earlier, below, index) } else { earlier.size }
}

// The way at `index` exists, and all of its wards are in `map`.
pub spec fn follows(finishes: [List<Area>], index: Int, map: [Area]) -> Bool {
  0 <= index < finishes.size and every ward in finishes[index] { map.has(ward) }
}

// Only one step draws a ward of the map, so taking the first that does never goes wrong.
pub proof fn finds_the_step(
  suburb: Suburb,
  map: [Area],
  stage: Stage,
  wards: [Area],
  below: [Stage],
  index: Int,
) {
  spec at = step_of(stage.steps, below, index)

  require is_division(suburb, suburb.everywhere(), map), is_linked(stage, wards, below)
  require follows(stage.finishes, index, map)

  claim are_in_range(stage.steps, wards, below) and 0 <= at < stage.steps.size
  claim every other in 0..=at { map.has(wards[stage.steps[other].ward]) == (other == at) }
  claim follows(
    below[stage.steps[at].next].finishes,
    index - ways_through(stage.steps[..at], below),
    map,
  )

  ways_add_up(stage.steps, wards, below)
  rest = index - ways_through(stage.steps[..at], below)
  way_at(stage.steps, wards, below, at, rest)
  ward = wards[stage.steps[at].ward]
  prove every other in 0..at { not map.has(wards[stage.steps[other].ward]) } by {
    divisions.wards_are_apart(
      suburb,
      suburb.everywhere(),
      map,
      wards[stage.steps[other].ward],
      ward,
    )
  }
}
