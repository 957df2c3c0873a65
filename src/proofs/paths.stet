// How the ways to finish from a stage are made from those of the layer below.
import ../areas { Area }
import ../atlas { Stage, Step }
import ./listings { starting_with }

pub spec fn are_in_range(steps: [Step], wards: [Area], below: [Stage]) -> Bool {
  every step in steps { step.ward < wards.size and step.next < below.size }
}

// The ways to finish that begin with this step.
pub spec fn through(step: Step, wards: [Area], below: [Stage]) -> [List<Area>] {
  if step.ward >= wards.size or step.next >= below.size { return [] }
  starting_with(wards[step.ward], below[step.next].finishes)
}

// The ways to finish that begin with any of these steps, in the order of the steps.
pub spec fn through_any(steps: [Step], wards: [Area], below: [Stage]) -> [List<Area>] {
  last = steps.last() else return []
  through_any(steps[..steps.size - 1], wards, below) + through(last, wards, below)
}

// The steps' wards are all different and all overlap, so no map has more than one of them.
pub spec fn are_rival_steps(steps: [Step], wards: [Area]) -> Bool {
  every j in 0..steps.size {
    every i in 0..j {
      wards.get(steps[i].ward) is some(a)
        and wards.get(steps[j].ward) is some(b)
        and a != b
        and (a & b) != 0
    }
  }
}

pub spec fn is_linked(stage: Stage, wards: [Area], below: [Stage]) -> Bool {
  opaque
  are_in_range(stage.steps, wards, below)
    and are_rival_steps(stage.steps, wards)
    and stage.finishes == through_any(stage.steps, wards, below)
}

// The bottom layer has just the finished stage, and each other stage leads to the layer below it.
pub spec fn is_layered(wards: [Area], layers: [List<Stage>]) -> Bool {
  layers.size >= 2
    and layers[0].size == 1
    and layers[0][0].finishes == [[]]
    and every left in 1..layers.size {
      every stage in layers[left] { is_linked(stage, wards, layers[left - 1]) }
    }
}

// Wards and stages are only ever added at the end, which changes no path.
pub proof fn steps_stay(
  steps: [Step],
  wards: [Area],
  below: [Stage],
  more_wards: [Area],
  more_below: [Stage],
) {
  require are_in_range(steps, wards, below),
    wards.is_prefix_of(more_wards),
    below.is_prefix_of(more_below)
  claim through_any(steps, more_wards, more_below) == through_any(steps, wards, below)

  if steps.last() is some(last) {
    steps_stay(steps[..steps.size - 1], wards, below, more_wards, more_below)
    prove more_wards[last.ward] == wards[last.ward] and more_below[last.next] == below[last.next]
  }
}

pub proof fn stays_linked(
  stage: Stage,
  wards: [Area],
  below: [Stage],
  more_wards: [Area],
  more_below: [Stage],
) {
  require is_linked(stage, wards, below),
    wards.is_prefix_of(more_wards),
    below.is_prefix_of(more_below)
  claim is_linked(stage, more_wards, more_below)

  unfold is_linked(stage, wards, below)
  unfold is_linked(stage, more_wards, more_below)
  steps_stay(stage.steps, wards, below, more_wards, more_below)
  prove every step in stage.steps { more_wards[step.ward] == wards[step.ward] }
}

pub proof fn stays_layered(
  wards: [Area],
  layers: [List<Stage>],
  more_wards: [Area],
  more: [List<Stage>],
) {
  require is_layered(wards, layers), wards.is_prefix_of(more_wards)
  require more.size == layers.size, more[0] == layers[0]
  require every left in 0..layers.size { layers[left].is_prefix_of(more[left]) }
  require every left in 1..layers.size {
    every at in layers[left].size..more[left].size {
      is_linked(more[left][at], more_wards, more[left - 1])
    }
  }

  claim is_layered(more_wards, more)

  prove every left in 1..layers.size {
    every at in 0..more[left].size { is_linked(more[left][at], more_wards, more[left - 1]) }
  } by {
    if at < layers[left].size {
      stays_linked(layers[left][at], wards, layers[left - 1], more_wards, more[left - 1])
    }
  }
}
