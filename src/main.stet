// The command line. This is the only module that reads files or prints.
import cli
import io
import system
import ./atlas { Atlas }
import ./judge { ValidMap }
import ./numbers
import ./proposal { Proposal }
import ./reports
import ./rows { Mistake }
import ./rules
import ./suburb { Suburb }
import ./suburb_file

// Counts every way to divide a suburb into connected wards of similar population.
type Command =
  | count(suburb: cli.File)  // count the valid wards and maps
  | list(suburb: cli.File)  // list the valid wards, and how many maps have each
  | pairs(suburb: cli.File)  // show how often each pair of neighborhoods stays together
  | rank(suburb: cli.File, proposal: cli.File)  // rank a proposed map among all the valid ones
  | map(suburb: cli.File, number: Text)  // show the map that has a number
  | better(suburb: cli.File, proposal: cli.File)  // show the maps that are better than a proposal
  | changes(suburb: cli.File, proposal: cli.File, number: Text)  // show who a map would move

Command is cli.Cli

table Exit    | code: u8 {
  done        | 0
  refused     | 1
  problem     | 2
  output_lost | 3
}

// Another program may rely on these to tell a valid proposal from one that's refused.
claim Exit.done.code == 0 and Exit.refused.code == 1

// What a command prints, and how it then ends.
data Answer { report: Text, exit: Exit = :done }

// What a command asks about a proposal.
type Question = rank | better | changes(MapNumber)

// A message about the number gives it as it was typed.
data MapNumber { value: Int, typed: Text }

// The command couldn't be carried out, for the reason in `message`.
data Problem { message: Text }

fn read_file<T: Owned>(file: cli.File, parse: fn(Str) -> T fails Mistake) -> T {
  text = io.read_text(file.path()) catch e { fail Problem { message: e.unquoted() } }
  parse(text) catch mistake {
    place = if mistake.line is some(line) { ", line {line}" } else { "" }
    fail Problem { message: "{file.text()}{place}: {mistake.message}" }
  }
}

fn read_suburb(file: cli.File) -> Suburb { read_file(file, text => suburb_file.read(text)) }

fn read_proposal(file: cli.File, suburb: Suburb) -> Proposal {
  read_file(file, text => proposal.read(text, suburb))
}

fn find_maps(suburb: Suburb, max_maps: Int = Int.max_value()) -> Atlas {
  claim if succeeds { result.suburb == suburb }

  Atlas.new(suburb, max_maps) catch _ {
    fail Problem { message: "there are more than {max_maps.with_commas()} maps" }
  }
}

// The number may have commas, since that's how it's printed.
fn read_number(typed: Str) -> MapNumber {
  value = numbers.parse(typed) else fail Problem { message: "\"{typed}\" isn't a map's number" }
  MapNumber { value, typed }
}

fn find_map(suburb: Suburb, atlas: Atlas, number: MapNumber) -> ValidMap {
  wards = atlas.map_numbered(number.value) else {
    known = if atlas.map_count() == 0 {
      "this suburb has no valid maps"
    } else {
      "the maps are numbered from 1 to {atlas.map_count().with_commas()}"
    }

    fail Problem { message: "there's no map {number.typed}: {known}" }
  }

  judge.approve(suburb, wards) catch _ { panic("the search only finds valid maps") }
}

fn show_map(suburb: Suburb, number: MapNumber) -> Text {
  atlas = find_maps(suburb)
  reports.map(suburb, atlas, number.value, find_map(suburb, atlas, number))
}

fn show_changes(suburb: Suburb, proposed: Proposal, number: MapNumber) -> Text {
  atlas = find_maps(suburb)
  reports.changes(suburb, atlas, proposed, number.value, find_map(suburb, atlas, number))
}

// Every command that takes a proposal has it judged here.
fn answer_about(suburb: Suburb, proposed: Proposal, question: Question) -> Answer {
  spec is_valid = rules.is_valid_map(suburb, proposed.wards)
  claim if succeeds {
    result.exit == if is_valid { Exit.done } else { Exit.refused }
  }

  claim if not is_valid { reports.ranking never called and reports.better never called }

  // A refusal from `rank` gives all of the faults and nothing else, and doesn't wait for a search.
  claim if question is :rank and not is_valid { succeeds and Atlas.new never called }
  claim if question is :rank and succeeds and result.exit is not :done {
    any reports.refusal(_, _, faults) returned report {
      report == result.report and rules.are_the_faults(faults, suburb, proposed.wards)
    }
  }

  approved = judge.approve(suburb, proposed.wards) catch refusal {
    var report = reports.refusal(suburb, proposed, refusal.faults)
    if after_refusal(suburb, proposed, question) is some(more) { report.add("\n{more}") }
    return Answer { report, exit: :refused }
  }

  report = match question {
    :rank => reports.ranking(suburb, find_maps(suburb), proposed.names, approved)
    :better => reports.better(suburb, find_maps(suburb), approved)
    :changes(number) => show_changes(suburb, proposed, number)
  }

  Answer { report }
}

// Returns the report that follows a refusal, or none if the command stops there.
fn after_refusal(suburb: Suburb, proposed: Proposal, question: Question) -> Text? {
  if not judge.is_complete(suburb, proposed.wards) { return none }
  match question {
    :rank => none
    :better => reports.nearest(suburb, find_maps(suburb), proposed)
    :changes(number) => show_changes(suburb, proposed, number)
  }
}

fn Command.suburb_file(self) -> cli.File {
  match self {
    :count(file) | :list(file) | :pairs(file) | :map(file, _) => file
    :rank(file, _) | :better(file, _) | :changes(file, _, _) => file
  }
}

fn run(command: Command, print: fn([u8]) fails io.Error) -> Exit {
  suburb = read_suburb(command.suburb_file())
  answer = match command {
    :count(_) => Answer { report: reports.count(suburb, find_maps(suburb)) }
    :list(_) => {
      // This report can be too long to hold, so it's printed as it's made.
      reports.list(suburb, find_maps(suburb), print)
      return :done
    }
    :pairs(_) => Answer { report: reports.pair_table(suburb, find_maps(suburb)) }
    :map(_, number) => Answer { report: show_map(suburb, read_number(number)) }
    :rank(_, file) => answer_about(suburb, read_proposal(file, suburb), :rank)
    :better(_, file) => answer_about(suburb, read_proposal(file, suburb), :better)
    :changes(_, file, number) =>
      answer_about(suburb, read_proposal(file, suburb), :changes(read_number(number)))
  }

  print(answer.report)
  answer.exit
}

fn main() -> u8 {
  command = cli.read<Command>("wards") catch e { return cli.report(e) }
  var exit = Exit.done
  io.with_stdout(print => exit = run(command, print)) catch failure {
    return match failure {
      Problem(problem) =>
        io.report(Exit.problem.code, "wards: {system.unquoted_line(problem.message)}")
      io.Error(reason) =>
        io.report(Exit.output_lost.code, "wards: the output is incomplete: {reason}")
    }
  }

  exit.code
}
