// The command line. This is the only module that reads files or prints.
import cli
import io
import system
import ./atlas { Atlas }
import ./numbers
import ./proposal { Proposal }
import ./reports
import ./rows { Mistake }
import ./rules { ValidMap }
import ./suburb { Suburb }
import ./suburb_file

// Counts every way to divide a suburb into connected wards of similar population.
type Command =
  | count(suburb: cli.File)  // count the valid wards and maps
  | list(suburb: cli.File)  // list the valid wards, and how many maps have each
  | pairs(suburb: cli.File)  // show how often each pair of neighborhoods stays together
  | rank(suburb: cli.File, proposal: cli.File)  // rank a proposed map among all the valid ones
  | map(suburb: cli.File, number: Text)  // show the map that has a number
  | better(suburb: cli.File, proposal: cli.File)  // show the maps that are better than a proposal
  | changes(suburb: cli.File, proposal: cli.File, number: Text)  // show who a map would move

Command is cli.Cli

// The command couldn't be carried out, for the reason in `message`.
data Problem { message: Text }

fn read_file<T: Owned>(file: cli.File, parse: fn(Str) -> T fails Mistake) -> T {
  text = io.read_text(file.path()) catch e { fail Problem { message: e.unquoted() } }
  parse(text) catch mistake {
    place = if mistake.line is some(line) { ", line {line}" } else { "" }
    fail Problem { message: "{file.text()}{place}: {mistake.message}" }
  }
}

fn read_suburb(file: cli.File) -> Suburb { read_file(file, text => suburb_file.read(text)) }

fn read_proposal(file: cli.File, suburb: Suburb) -> Proposal {
  read_file(file, text => proposal.read(text, suburb))
}

fn find_maps(suburb: Suburb, max_maps: Int = Int.max_value()) -> Atlas {
  claim if succeeds { result.suburb == suburb }

  Atlas.new(suburb, max_maps) catch _ {
    fail Problem { message: "there are more than {max_maps.with_commas()} maps" }
  }
}

// The number may have commas, since that's how it's printed.
fn read_number(typed: Str) -> Int {
  numbers.parse(typed) else fail Problem { message: "\"{typed}\" isn't a map's number" }
}

fn find_map(suburb: Suburb, atlas: Atlas, number: Int, typed: Str) -> ValidMap {
  wards = atlas.map_numbered(number) else {
    known = if atlas.map_count() == 0 {
      "this suburb has no valid maps"
    } else {
      "the maps are numbered from 1 to {atlas.map_count().with_commas()}"
    }

    fail Problem { message: "there's no map {typed}: {known}" }
  }

  rules.approve(suburb, wards) catch _ { panic("the search only finds valid maps") }
}

fn show_map(suburb: Suburb, typed: Str) -> Text {
  number = read_number(typed)
  atlas = find_maps(suburb)
  reports.map(suburb, atlas, number, find_map(suburb, atlas, number, typed))
}

// Returns the report and the exit code. A refusal doesn't wait for the search.
fn rank(suburb: Suburb, proposed: Proposal) -> (Text, u8) {
  claim if succeeds {
    (result.1 == 0) == rules.is_valid_map(suburb, proposed.wards)
  }

  claim if not rules.is_valid_map(suburb, proposed.wards) { reports.ranking never called }
  claim if not rules.is_valid_map(suburb, proposed.wards) { succeeds and Atlas.new never called }
  claim if succeeds and result.1 != 0 {
    any reports.refusal(_, _, faults) returned report {
      report == result.0 and rules.are_the_faults(faults, suburb, proposed.wards)
    }
  }

  approved = rules.approve(suburb, proposed.wards) catch refusal {
    return (reports.refusal(suburb, proposed, refusal.faults), 1)
  }

  (reports.ranking(suburb, find_maps(suburb), proposed.names, approved), 0)
}

// Returns the report and the exit code.
fn show_better(suburb: Suburb, proposed: Proposal) -> (Text, u8) {
  claim if succeeds {
    result.1 == if rules.is_valid_map(suburb, proposed.wards) { 0 } else { 1 }
  }

  claim if not rules.is_valid_map(suburb, proposed.wards) { reports.better never called }

  approved = rules.approve(suburb, proposed.wards) catch refusal {
    reasons = reports.refusal(suburb, proposed, refusal.faults)
    if not rules.is_complete(suburb, proposed.wards) { return (reasons, 1) }
    return ("{reasons}\n{reports.nearest(suburb, find_maps(suburb), proposed)}", 1)
  }

  (reports.better(suburb, find_maps(suburb), approved), 0)
}

// Returns the report and the exit code.
fn show_changes(suburb: Suburb, proposed: Proposal, typed: Str) -> (Text, u8) {
  claim if succeeds {
    result.1 == if rules.is_valid_map(suburb, proposed.wards) { 0 } else { 1 }
  }

  number = read_number(typed)
  var opening = "", code: u8 = 0
  _ = rules.approve(suburb, proposed.wards) catch refusal {
    reasons = reports.refusal(suburb, proposed, refusal.faults)
    if not rules.is_complete(suburb, proposed.wards) { return (reasons, 1) }
    (opening, code) = ("{reasons}\n", 1)
  }

  atlas = find_maps(suburb)
  chosen = find_map(suburb, atlas, number, typed)
  (opening + reports.changes(suburb, atlas, proposed, number, chosen), code)
}

fn run(command: Command, print: fn([u8]) fails io.Error) -> u8 {
  match command {
    :count(file) => {
      suburb = read_suburb(file)
      print(reports.count(suburb, find_maps(suburb)))
    }
    :list(file) => {
      suburb = read_suburb(file)
      reports.list(suburb, find_maps(suburb), print)
    }
    :pairs(file) => {
      suburb = read_suburb(file)
      print(reports.pair_table(suburb, find_maps(suburb)))
    }
    :rank(file, proposal_file) => {
      suburb = read_suburb(file)
      (report, code) = rank(suburb, read_proposal(proposal_file, suburb))
      print(report)
      return code
    }
    :map(file, number) => print(show_map(read_suburb(file), number))
    :better(file, proposal_file) => {
      suburb = read_suburb(file)
      (report, code) = show_better(suburb, read_proposal(proposal_file, suburb))
      print(report)
      return code
    }
    :changes(file, proposal_file, number) => {
      suburb = read_suburb(file)
      (report, code) = show_changes(suburb, read_proposal(proposal_file, suburb), number)
      print(report)
      return code
    }
  }

  0
}

fn main() -> u8 {
  command = cli.read<Command>("wards") catch e { return cli.report(e) }
  var code: u8 = 0
  io.with_stdout(print => code = run(command, print)) catch failure {
    return match failure {
      Problem(problem) => io.report(2, "wards: {system.unquoted_line(problem.message)}")
      io.Error(reason) => io.report(3, "wards: the output is incomplete: {reason}")
    }
  }

  code
}
