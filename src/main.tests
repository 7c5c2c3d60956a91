// Runs the real main on a simulated machine. The tests in commands/ share these helpers.
import server/scenarios { CommandResult, run_command, start_command }

// The example's table is German, and its names have from 3 to 20 letters.
pub const example_policy: Str = embed "../example/policy.txt"
pub const example_names: Str = embed "../example/names.txt"

// The overlapping substitutions make this name meet the limit on work.
pub const overlapping_policy = "max-length 63\no = oo = ou = u\nu = uu = w\n"
pub const costly_name = "oouuuououuoooooouuuuuouoououuouuuuuouuooooouoooouououoouuooouou"

// Runs the scene on a machine that has the files "policy", "names" and "day".
pub fn with_files(
  policy: Str = example_policy,
  names: Str = example_names,
  day: Str = "",
  scene: fn(),
) {
  files = [("policy", policy.bytes), ("names", names.bytes), ("day", day.bytes)]
  scenarios.run(main, autostart: false, files: files, scene)
}

pub fn refusal(message: Str) -> CommandResult {
  CommandResult { exit_code: 2, stderr: "variants: {message}\n" }
}

test "the help describes each command" with scenarios {
  with_files(() => {
    expect run_command("--help").stdout.contains("NAME OWNER        allow or block an application")
  })
}

test "lost output is reported" with scenarios {
  with_files(() => {
    process = start_command("sizes policy names")
    process.close_output()
    expect process.wait_for_exit(1m) == 3
  })
}
