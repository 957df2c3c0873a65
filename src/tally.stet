// How many paths have each score.

pub data Bucket { score: Int, paths: Int } where paths > 0

pub type Tally = List<Bucket>

pub spec fn is_rising(tally: [Bucket]) -> Bool {
  every j in 0..tally.size {
    every i in 0..j { tally[i].score < tally[j].score }
  }
}

// A cutoff of any size, so that a proof can add to it.
pub spec data Cutoff { value: Int }

// The scores of some ways to finish a path, and a cutoff on the whole path's score.
pub spec data Question { rests: List<Int>, cutoff: Int }

pub spec fn scores_below(scores: [Int], cutoff: Int) -> Int {
  scores.count(score => score < cutoff)
}

pub spec fn paths_below(tally: [Bucket], cutoff: Int) -> Int {
  tally.sum(bucket => if bucket.score < cutoff { bucket.paths } else { 0 })
}

// How many ways there are to finish one of the tally's paths and stay below the cutoff.
pub spec fn finished_below(tally: [Bucket], rests: [Int], cutoff: Int) -> Int {
  tally.sum(bucket => bucket.paths * scores_below(rests, cutoff - bucket.score))
}

// The same, if the ways to finish are tallied too.
pub spec fn joined_below(head: [Bucket], tail: [Bucket], cutoff: Int) -> Int {
  head.sum(bucket => bucket.paths * paths_below(tail, cutoff - bucket.score))
}

pub fn add_paths(edit buckets: List<Bucket>, tally: Tally, saving: Int) {
  claim every cutoff: Cutoff {
    paths_below(buckets, cutoff.value)
      == paths_below(old buckets, cutoff.value) + paths_below(tally, cutoff.value + saving)
  }

  claim every asked: Question {
    finished_below(buckets, asked.rests, asked.cutoff)
      == finished_below(old buckets, asked.rests, asked.cutoff)
        + finished_below(tally, asked.rests, asked.cutoff + saving)
  }

  for bucket in tally {
    buckets.push(Bucket { ..bucket, score: bucket.score - saving })
  }
}

// Merges the buckets that have the same score.
pub fn of(take buckets: List<Bucket>) -> Tally {
  claim is_rising(result)
  claim every cutoff: Cutoff {
    paths_below(result, cutoff.value) == paths_below(buckets, cutoff.value)
  }

  claim every asked: Question {
    finished_below(result, asked.rests, asked.cutoff)
      == finished_below(buckets, asked.rests, asked.cutoff)
  }

  buckets.sort_by_int(bucket => bucket.score)
  var tally = List<Bucket>()
  for at, bucket in buckets {
    invariant every cutoff: Cutoff {
      paths_below(tally, cutoff.value) == paths_below(buckets[..at], cutoff.value)
    }

    invariant if tally.last() is some(last) { at > 0 and last.score == buckets[at - 1].score }
    invariant every asked: Question {
      finished_below(tally, asked.rests, asked.cutoff)
        == finished_below(buckets[..at], asked.rests, asked.cutoff)
    }

    if edit tally.last() is some(last) and last.score == bucket.score {
      last.paths += bucket.paths
    } else {
      tally.push(bucket)
    }
  }

  tally
}

pub fn count_joined_below(head: Tally, tail: Tally, score: Int) -> Int {
  proved require is_rising(head), is_rising(tail)
  claim result == joined_below(head, tail, score)

  // As the first half's score falls, more of the second halves are low enough.
  var joined = 0, included = 0, paths = 0
  for at, first in reverse head {
    // `paths` is the total of the second halves that have been included so far.
    invariant 0 <= included <= tail.size and paths == tail[..included].sum(bucket => bucket.paths)
    invariant included == 0
      or (at < head.size and head[at].score + tail[included - 1].score < score)

    while included < tail.size and first.score + tail[included].score < score {
      invariant 0 <= included <= tail.size and paths == tail[..included].sum(bucket => bucket.paths)

      paths += tail[included].paths
      included += 1
    }

    proof only_the_first_are_below(tail, included, score - first.score)
    joined += first.paths * paths
  }

  joined
}

proof fn only_the_first_are_below(tally: [Bucket], count: Int, cutoff: Int) {
  require 0 <= count <= tally.size,
    every at, bucket in tally { (bucket.score < cutoff) == (at < count) }
  claim paths_below(tally, cutoff) == tally[..count].sum(bucket => bucket.paths)

  if tally.size > count {
    only_the_first_are_below(tally[..tally.size - 1], count, cutoff)
  }
}

pub spec fn has_sum(head: [Bucket], tail: [Bucket], score: Int) -> Bool {
  any first in head {
    any second in tail { first.score + second.score == score }
  }
}

// The count rises at just those scores that two halves add up to.
pub proof fn rises_at_a_sum(head: [Bucket], tail: [Bucket], score: Int) {
  claim joined_below(head, tail, score) <= joined_below(head, tail, score + 1)
  claim (joined_below(head, tail, score) < joined_below(head, tail, score + 1))
    == has_sum(head, tail, score)

  if head.last() is some(last) { rises_at_a_sum(head[..head.size - 1], tail, score) }
}
