// The command line: reads the files that it names, and prints a report.
import cli
import io
import system
import ./clashes { ShowCount }
import ./day
import ./impact
import ./input { Mistake }
import ./policy { Policy, Substitution }
import ./register { Application, Registration }
import ./report
import ./reserve
import ./saving { WouldLoseLines }
import ./work { TooCostly }

// No file is written in any other way.
claim never uses files except [files.read, saving.in_turn]

// Counts the spellings that a registry must reserve with each domain name, and finds clashes.
type Command =
  // count the spellings in each name's bundle
  | sizes(policy: cli.File, names: cli.File, SizeOptions)
  // list the spellings that two owners claim
  | clashes(policy: cli.File, names: cli.File, Detail)
  // allow or block an application
  | check(policy: cli.File, names: cli.File, name: Text, owner: Text, Detail)
  // judge a file of applications, first come, first served
  | apply(policy: cli.File, names: cli.File, applications: cli.File, DayOptions)
  // show the effect of adding substitutions, such as "ø = oe"
  | impact(policy: cli.File, names: cli.File, substitution: Proposals, Detail)

type Proposals = List<Text> where it.size > 0

const usual_show = 3

data SizeOptions {
  total: Bool,  // end with the number of distinct spellings that all the names reserve
}

data Detail {
  show: ShowCount = usual_show,  // how many shared spellings to show for each clash
}

data DayOptions {
  show: ShowCount = usual_show,  // how many shared spellings to show for each clash
  save: cli.File?,               // write the names file here, with the allowed applications added
}

Command is cli.Cli
SizeOptions is cli.Cli
Detail is cli.Cli
DayOptions is cli.Cli { save as "--save FILE" }

// The run has no answer, because of what it was given.
type BadInput { message: Text }

fn locate(mistake: Mistake, source: Str) -> BadInput {
  place = if mistake.line is some(line) { "{source}:{line}" } else { "{source}" }
  BadInput { message: "{place}: {mistake.message}" }
}

fn read_text(file: cli.File) -> Text {
  io.read_text(file.path()) catch e { fail BadInput { message: "{e.unquoted()}" } }
}

fn read_policy(file: cli.File) -> Policy {
  policy.parse(read_text(file)) catch Mistake(mistake) { fail locate(mistake, file.text()) }
}

fn parse_names(text: Str, file: cli.File) -> List<Registration> {
  register.parse(text) catch mistake { fail locate(mistake, file.text()) }
}

fn read_names(file: cli.File) -> List<Registration> { parse_names(read_text(file), file) }

fn read_applications(file: cli.File) -> List<Application> {
  register.parse_applications(read_text(file)) catch Mistake(mistake) {
    fail locate(mistake, file.text())
  }
}

data Answer { output: Text, exit_code: u8 = 0 }

fn list_sizes(policy: Policy, names: [Registration], options: SizeOptions) -> Answer {
  var output = report.size_table(names, reserve.sizes(policy, names))
  if options.total {
    output += report.total(names.size, reserve.total(policy, names))
  }

  Answer { output }
}

fn list_clashes(policy: Policy, names: [Registration], show: ShowCount) -> Answer {
  found = clashes.among(policy, names, show)
  Answer {
    output: report.clash_list(names.size, found),
    exit_code: if found.is_empty() { 0 } else { 1 },
  }
}

fn check(policy: Policy, names: [Registration], name: Str, owner: Str, show: ShowCount) -> Answer {
  application = Registration.parse(name, owner) catch mistake {
    fail locate(mistake, "the application")
  }

  verdict = clashes.judge(policy, names, application, show)
  exit_code: u8 = if verdict is :allowed(..) { 0 } else { 1 }
  Answer { output: report.verdict(policy, application, verdict), exit_code }
}

// `names_file` is the register with the allowed applications added.
data JudgedDay { answer: Answer, names_file: Text }

fn judge_day(
  policy: Policy,
  names: cli.File,
  applications: cli.File,
  show: ShowCount,
) -> JudgedDay {
  text = read_text(names)
  registered = parse_names(text, names)
  arrivals = read_applications(applications)
  outcome = day.judge_in_order(policy, registered, arrivals, show)
  exit_code: u8 = if outcome.rulings.all(ruling => ruling.is_allowed()) { 0 } else { 1 }
  answer = Answer { output: report.day_summary(policy, arrivals, outcome), exit_code }
  JudgedDay { answer, names_file: register.with_added(text, outcome.added) }
}

fn apply(policy: Policy, names: cli.File, applications: cli.File, options: DayOptions) -> Answer {
  file = options.save else return judge_day(policy, names, applications, options.show).answer

  // The file may be the register itself, which therefore isn't read until it's this run's turn.
  saving.in_turn(file.path(), () => {
    JudgedDay { answer, names_file } = judge_day(policy, names, applications, options.show)
    (answer, names_file)
  }) catch e {
    message = match e {
      io.Error(cause) => "{cause.unquoted()}"
      WouldLoseLines(_) => "{file.text()}: nothing was saved, because lines in it would be lost"
      else => fail e
    }

    fail BadInput { message }
  }
}

fn parse_proposal(proposal: Str) -> List<Substitution> {
  policy.parse_substitutions(proposal) catch mistake { fail locate(mistake, "\"{proposal}\"") }
}

fn try_adding(
  current: Policy,
  names: [Registration],
  proposals: [Text],
  show: ShowCount,
) -> Answer {
  effect = impact.of_adding(proposals.flat_map(each => parse_proposal(each)), current, names, show)
  exit_code: u8 = if effect.new_clashes.is_empty() { 0 } else { 1 }
  Answer { output: report.impact_summary(names.size, effect), exit_code }
}

fn run(command: Command) -> Answer {
  match command {
    :sizes(policy_file, names, options) => {
      list_sizes(read_policy(policy_file), read_names(names), options)
    }
    :clashes(policy_file, names, detail) => {
      list_clashes(read_policy(policy_file), read_names(names), detail.show)
    }
    :check(policy_file, names, name, owner, detail) => {
      check(read_policy(policy_file), read_names(names), name, owner, detail.show)
    }
    :apply(policy_file, names, applications, options) => {
      apply(read_policy(policy_file), names, applications, options)
    }
    :impact(policy_file, names, proposals, detail) => {
      try_adding(read_policy(policy_file), read_names(names), proposals, detail.show)
    }
  }
}

fn main() -> u8 {
  command = cli.read<Command>("variants") catch e { return cli.report(e) }
  answer = run(command) catch e {
    message = match e {
      BadInput(bad) => bad.message
      TooCostly(cause) => cause.message()
    }

    return io.report(2, "variants: {system.unquoted_line(message)}")
  }

  io.write_stdout(answer.output) catch e { return io.report(3, "variants: output was lost: {e}") }
  answer.exit_code
}
