// The command line. This is the only module that reads files or prints.
import cli
import io
import system
import ./atlas { Atlas }
import ./reports
import ./rows { Mistake }
import ./suburb { Suburb }
import ./suburb_file

// Counts every way to divide a suburb into connected wards of similar population.
type Command =
  | count(suburb: cli.File)  // count the valid wards and maps
  | list(suburb: cli.File)   // list the valid wards

Command is cli.Cli

// The command couldn't be carried out, for the reason in `message`.
data Problem { message: Text }

fn read_file<T: Owned>(file: cli.File, parse: fn(Str) -> T fails Mistake) -> T {
  text = io.read_text(file.path()) catch e { fail Problem { message: e.unquoted() } }
  parse(text) catch mistake {
    place = if mistake.line is some(line) { ", line {line}" } else { "" }
    fail Problem { message: "{file.text()}{place}: {mistake.message}" }
  }
}

fn read_suburb(file: cli.File) -> Suburb { read_file(file, text => suburb_file.read(text)) }

fn find_maps(suburb: Suburb) -> Atlas {
  Atlas.new(suburb) catch _ {
    fail Problem { message: "there are more than {Int.max_value().with_commas()} maps" }
  }
}

fn run(command: Command, print: fn([u8]) fails io.Error) {
  match command {
    :count(file) => {
      suburb = read_suburb(file)
      print(reports.count(suburb, find_maps(suburb)))
    }
    :list(file) => reports.list(read_suburb(file), print)
  }
}

fn main() -> u8 {
  command = cli.read<Command>("wards") catch e { return cli.report(e) }
  io.with_stdout(print => run(command, print)) catch failure {
    return match failure {
      Problem(problem) => io.report(2, "wards: {system.unquoted_line(problem.message)}")
      io.Error(reason) => io.report(3, "wards: the output is incomplete: {reason}")
    }
  }

  0
}
