// The command line: reads the files that it names, and prints a report.
import cli
import io
import system
import ./policy { Mistake, Policy }
import ./register { Registration }
import ./report

// Counts the spellings that a registry must reserve with each domain name, and finds clashes.
type Command =
  | sizes(policy: cli.File, names: cli.File)  // count the spellings in each name's bundle

Command is cli.Cli

// The run has no answer, because of what it was given.
type BadInput { message: Text }

fn locate(mistake: Mistake, source: Str) -> BadInput {
  place = if mistake.line is some(line) { "{source}:{line}" } else { "{source}" }
  BadInput { message: "{place}: {mistake.message}" }
}

fn read_text(file: cli.File) -> Text {
  io.read_text(file.path()) catch e { fail BadInput { message: "{e.unquoted()}" } }
}

fn read_policy(file: cli.File) -> Policy {
  policy.parse(read_text(file)) catch Mistake(mistake) { fail locate(mistake, file.text()) }
}

fn read_names(file: cli.File) -> List<Registration> {
  register.parse(read_text(file)) catch Mistake(mistake) { fail locate(mistake, file.text()) }
}

fn run(command: Command) -> Text {
  match command {
    :sizes(policy_file, names) => report.sizes(read_policy(policy_file), read_names(names))
  }
}

fn main() -> u8 {
  command = cli.read<Command>("variants") catch e { return cli.report(e) }
  output = run(command) catch e {
    return io.report(2, "variants: {system.unquoted_line(e.message)}")
  }

  io.write_stdout(output) catch e { return io.report(3, "variants: output was lost: {e}") }
  0
}
