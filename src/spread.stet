// How the scores of all the maps are spread, worked out exactly without visiting each map.
//
// A map's score is a sum along its path through the atlas. Lengths make nearly every sum different,
// so tallying whole paths would take as long as listing the maps. Instead the paths are tallied
// from both ends, as far as a layer in the middle, where the halves can be counted in pairs.
import ./atlas { Atlas, Stage }
import ./measures { Bond }
import ./savings { Savings }
import ./tally { Bucket, Tally, add_paths }

// For each stage in the middle layer, the paths that lead to it and the paths that finish from it.
pub type Spread { heads: List<Tally>, tails: List<Tally> }

pub fn Spread.new(atlas: Atlas, bonds: [Bond]) -> Spread {
  require atlas.map_count() > 0

  savings = Savings.new(atlas.wards, bonds).per_ward
  var heads: List<Tally> = [[Bucket { score: bonds.sum(bond => bond.weight), paths: 1 }]]
  var tails: List<Tally> = [[Bucket { score: 0, paths: 1 }]]
  var top = atlas.ward_count(), bottom = 0
  while top > bottom {
    upper = atlas.layers[top]
    lower = atlas.layers[bottom + 1]
    if work_to_extend_heads(heads, upper) < work_to_extend_tails(tails, lower) {
      top -= 1
      heads = extend_heads(heads, upper, atlas.layers[top].size, savings)
    } else {
      bottom += 1
      tails = extend_tails(tails, lower, savings)
    }
  }

  Spread { heads, tails }
}

fn work_to_extend_heads(heads: [Tally], layer: [Stage]) -> Int {
  var work = 0
  for position, stage in layer { work += heads[position].size * stage.steps.size }
  work
}

fn work_to_extend_tails(tails: [Tally], layer: [Stage]) -> Int {
  layer.sum(stage => stage.steps.sum(step => tails[step.next].size))
}

fn extend_heads(heads: [Tally], layer: [Stage], stages_below: Size, savings: [Int]) -> List<Tally> {
  var arrivals = List.filled(stages_below, List<(u32, u32)>())
  for position, stage in layer {
    for step in stage.steps { arrivals[step.next].push((u32(position), step.ward)) }
  }

  arrivals.map(steps => {
    var buckets = List<Bucket>()
    for (from, ward) in steps { add_paths(edit buckets, heads[from], savings[ward]) }
    tally.of(buckets)
  })
}

fn extend_tails(tails: [Tally], layer: [Stage], savings: [Int]) -> List<Tally> {
  layer.map(stage => {
    var buckets = List<Bucket>()
    for step in stage.steps {
      add_paths(edit buckets, tails[step.next], savings[step.ward])
    }

    tally.of(buckets)
  })
}

pub fn Spread.lowest(self) -> Int {
  var lowest = Int.max_value()
  for at, head in @heads { lowest = min(lowest, head[0].score + @tails[at][0].score) }
  lowest
}

pub fn Spread.highest(self) -> Int {
  var highest = 0
  for at, head in @heads {
    tail = @tails[at]
    highest = max(highest, head[head.size - 1].score + tail[tail.size - 1].score)
  }

  highest
}

pub fn Spread.maps_below(self, score: Int) -> Int {
  var maps = 0
  for at, head in @heads { maps += tally.count_joined_below(head, @tails[at], score) }
  maps
}
