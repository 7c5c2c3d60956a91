// Words each command's answer.
import big { Nat }
import parallel
import unicode
import ./policy { Policy }
import ./register { Registration }
import ./variants

fn with_commas(count: Nat) -> Text { count.decimal().with_commas() }

pub fn sizes(policy: Policy, registrations: [Registration]) -> Text {
  rows = parallel.map(registrations, registration => {
    size = variants.bundle(policy, registration.name).count()
    [Text.from_chars(registration.name), registration.owner, with_commas(size)].list()
  })

  heading: List<List<Text>> = [["Name", "Owner", "Spellings"]]
  unicode.format_table(heading + rows, [:left, :left, :right])
}
