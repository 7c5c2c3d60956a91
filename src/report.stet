// Words each command's answer.
import big { Nat }
import parallel
import unicode
import ./clashes { Clash, Verdict }
import ./day { Outcome, Ruling }
import ./impact { Impact }
import ./policy { Policy }
import ./register { Application, Registration }

fn with_commas(count: Nat) -> Text { count.decimal().with_commas() }

fn with_noun(count: Nat, singular: Str, plural: Str) -> Text {
  "{with_commas(count)} {if count.to_u64() == 1 { singular } else { plural }}"
}

fn spellings(count: Nat) -> Text { with_noun(count, "spelling", "spellings") }

// Words a clash's spellings, as in "3 spellings: a, b and 1 more".
fn shared_spellings(clash: Clash) -> Text {
  shown = clash.shown.map(letters => Text.from_chars(letters)).join(", ")
  others = clash.count.checked_sub(Nat.from_u64(u64(clash.shown.size)))
    else panic("a clash shows no more spellings than it has")
  more = if others.is_zero() { "" } else { " and {with_commas(others)} more" }
  "{spellings(clash.count)}: {shown}{more}"
}

fn clash_line(clash: Clash) -> Text {
  "  {clash.first} and {clash.second} share {shared_spellings(clash)}\n"
}

pub fn size_table(registrations: [Registration], sizes: [Nat]) -> Text {
  require sizes.size == registrations.size

  rows = parallel.filled_by(registrations.size, at => {
    registration = registrations[at]
    [Text.from_chars(registration.name), registration.owner, with_commas(sizes[at])].list()
  })

  heading: List<List<Text>> = [["Name", "Owner", "Spellings"]]
  unicode.format_table(heading + rows, [:left, :left, :right])
}

pub fn total(name_count: Size, reserved: Nat) -> Text {
  "Reserved in all: {spellings(reserved)} for {name_count.with_noun("name", "names")}.\n"
}

pub fn verdict(policy: Policy, application: Registration, decided: Verdict) -> Text {
  match decided {
    :allowed(size) => "Allowed: {application} would reserve {spellings(size)}.\n"
    :bad_length => {
      length = application.name.size.with_noun("letter", "letters")
      limits = "{policy.limits.shortest} to {policy.limits.longest}"
      "Refused: {application} has {length}, and a name must have {limits}.\n"
    }
    :blocked(found) => {
      lines = found.map(clash => "  with {clash.second} it shares {shared_spellings(clash)}\n")
      "Blocked: {application} clashes with {found.size.with_noun("name", "names")}.\n{lines.join("")}"
    }
  }
}

fn ruling(policy: Policy, decided: Ruling) -> Text {
  match decided {
    :judged(application, its_verdict) => verdict(policy, application, its_verdict)
    :mistaken(message) => "Refused: {message}\n"
    :too_costly(cause) => "Refused: {cause.message()}\n"
  }
}

pub fn day_summary(policy: Policy, applications: [Application], outcome: Outcome) -> Text {
  allowed = outcome.rulings.count(each => each.is_allowed())
  blocked = outcome.rulings.count(each => each is :judged(_, :blocked(_)))
  refused = applications.size - allowed - blocked
  var text = "{applications.size.with_noun("application", "applications")}: "
  text += "{allowed.with_commas()} allowed, {blocked.with_commas()} blocked, "
  text += "{refused.with_commas()} refused.\n"
  text += "Newly reserved: {spellings(outcome.newly_reserved)}.\n"
  for at, application in applications {
    text += "line {application.line}: {ruling(policy, outcome.rulings[at])}"
  }

  text
}

pub fn clash_list(name_count: Size, found: [Clash]) -> Text {
  heading =
    "{found.size.with_noun("clash", "clashes")} among {name_count.with_noun("name", "names")}.\n"
  heading + found.map(clash => clash_line(clash)).join("")
}

pub fn impact_summary(name_count: Size, impact: Impact) -> Text {
  var text = "Bundles that grow: {impact.grown.size.with_commas()} of {name_count.with_commas()}\n"
  for growth in impact.grown {
    text += "  {growth.registration} from {with_commas(growth.before)} to {spellings(growth.after)}\n"
  }

  text += "New clashes: {impact.new_clashes.size.with_commas()}\n"
  for clash in impact.new_clashes { text += clash_line(clash) }

  text += "Existing clashes that grow: {impact.wider_clashes.size.with_commas()}\n"
  for wider in impact.wider_clashes {
    text += "  {wider.clash.first} and {wider.clash.second} from {with_commas(wider.before)} to "
    text += "{shared_spellings(wider.clash)}\n"
  }

  text
}
