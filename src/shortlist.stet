// Keeps the choices that no other choice beats.

// A map's number, and its three figures.
pub data Choice { number: Int, people: Int, boundary: Int, split: Int }

fn Choice.scores_no_higher(self, other: Choice) -> Bool {
  @boundary <= other.boundary and @split <= other.split
}

// The table's order. A choice comes after any that beats it.
fn Choice.order(self) -> (Int, Int, Int, Int) { (@people, @boundary, @split, @number) }

// It's no higher in any figure, and is either lower in one or has a number that's no higher.
fn Choice.beats(self, other: Choice) -> Bool {
  @scores_no_higher(other) and @order() <= other.order()
}

// Nearly every map can be a choice, so comparing each with all of the others could take hours. They
// wait after the first `sifted` instead, and are sifted whenever that has doubled the list.
pub type Shortlist { choices: List<Choice> = [], sifted: Size = 0 }

pub fn Shortlist.new() -> Shortlist { Shortlist {} }

pub fn Shortlist.add(edit self, choice: Choice) {
  @choices.push(choice)
  if @choices.size > 2 * @sifted {
    @choices = sift(@choices)
    @sifted = @choices.size
  }
}

// A true means that the choice needn't be added. To stay quick, this only looks at the start of a
// long list, so a false means nothing.
pub fn Shortlist.rules_out(self, choice: Choice) -> Bool {
  @choices.first_items(256).any(earlier => earlier.beats(choice))
}

pub fn Shortlist.rows(self) -> List<Choice> { sift(@choices) }

fn sift(choices: [Choice]) -> List<Choice> {
  // The leaders have the lowest scores so far. No two of them split as many communities.
  var rows = List<Choice>(), leaders = List<Choice>()
  for choice in choices.sorted_by(each => each.order()) {
    if leaders.any(leader => leader.scores_no_higher(choice)) { continue }

    leaders.retain(leader => not choice.scores_no_higher(leader))
    leaders.push(choice)
    rows.push(choice)
  }

  rows
}
