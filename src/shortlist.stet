// Keeps the choices that no other choice beats.

// A map's number, and its three figures.
pub data Choice { number: Int, people: Int, boundary: Int, split: Int }

pub spec fn Choice.is_no_higher(self, other: Choice) -> Bool {
  @people <= other.people and @boundary <= other.boundary and @split <= other.split
}

// One of the rows is no higher in any figure, and is lower in one or has a number that's no higher.
pub spec fn is_covered(choice: Choice, rows: [Choice]) -> Bool {
  any row in rows {
    row.is_no_higher(choice) and (not choice.is_no_higher(row) or row.number <= choice.number)
  }
}

// The rows go by people moved and then by boundary, and none equals or beats another.
pub spec fn is_a_table(rows: [Choice]) -> Bool {
  every j in 0..rows.size {
    every i in 0..j {
      (rows[i].people, rows[i].boundary) < (rows[j].people, rows[j].boundary)
        and not rows[i].is_no_higher(rows[j])
    }
  }
}

fn Choice.scores_no_higher(self, other: Choice) -> Bool {
  @boundary <= other.boundary and @split <= other.split
}

// The table's order. A choice comes after any that beats it.
fn Choice.order(self) -> (Int, Int, Int, Int) { (@people, @boundary, @split, @number) }

fn Choice.beats(self, other: Choice) -> Bool {
  @scores_no_higher(other) and @order() <= other.order()
}

// Nearly every map can be a choice, so comparing each with all of the others could take hours. They
// wait after the first `sifted` instead, and are sifted whenever that has doubled the list.
pub type Shortlist { pub readonly choices: List<Choice> = [], sifted: Size = 0 }

pub fn Shortlist.new() -> Shortlist {
  claim result.choices.is_empty()

  Shortlist {}
}

pub fn Shortlist.add(edit self, choice: Choice) {
  claim every kept in @choices { kept == choice or (old @choices).has(kept) }
  claim is_covered(choice, @choices)
  claim every other: Choice {
    if is_covered(other, old @choices) { is_covered(other, @choices) }
  }

  @choices.push(choice)
  if @choices.size > 2 * @sifted {
    @choices = sift(@choices)
    @sifted = @choices.size
  }
}

// A true means that the choice needn't be added. To stay quick, this only looks at the start of a
// long list, so a false means nothing.
pub fn Shortlist.rules_out(self, choice: Choice) -> Bool {
  claim if result { is_covered(choice, @choices) }

  @choices.first_items(256).any(earlier => earlier.beats(choice))
}

pub fn Shortlist.rows(self) -> List<Choice> { sift(@choices) }

fn sift(choices: [Choice]) -> List<Choice> {
  claim is_a_table(result) and every row in result { choices.has(row) }
  claim every choice in choices { is_covered(choice, result) }

  // The front has the rows with the lowest scores so far. No two of them split as many communities.
  var rows = List<Choice>(), front = List<Choice>()
  in_order = choices.sorted_by(each => each.order())
  for at, choice in in_order {
    invariant every row in rows { in_order[..at].has(row) }
    invariant every ahead in front { rows.has(ahead) }
    invariant every row in rows {
      any ahead in front { ahead.scores_no_higher(row) }
    }

    invariant every done in 0..at { is_covered(in_order[done], rows) }

    if front.any(ahead => ahead.scores_no_higher(choice)) { continue }

    front.retain(ahead => not choice.scores_no_higher(ahead))
    front.push(choice)
    rows.push(choice)
  }

  rows
}
