import random
import ./model

test "the rows are the model's, in whatever order the choices come" (seed: u64, count: u8) {
  var rng = random.new(seed), shortlist = Shortlist.new()
  spread = each(1, 3, 30)
  var choices = List.filled_by(count, index => {
    (people, boundary) = (rng.below(spread), rng.below(spread))
    split = 2 * spread - people - boundary + rng.below(3)
    Choice { number: index + 1, people, boundary, split }
  })

  rng.shuffle(edit choices)
  may_skip = each(false, true)
  for choice in choices {
    if not (may_skip and shortlist.rules_out(choice)) { shortlist.add(choice) }
  }

  expect shortlist.rows() == model.table_of(choices)
}

test "200,000 choices that are each shorter for moving more people are all kept, and quickly" {
  var shortlist = Shortlist.new()
  for number in 1..=200_000 {
    shortlist.add(Choice { number, people: 200_000 - number, boundary: number, split: number % 3 })
  }

  expect shortlist.rows().size == 200_000
}
