// Runs the real main on a simulated machine, for the tests in cases/.
import server/scenarios { CommandResult, run_command }

pub fn with_tool(scene: fn()) { scenarios.run(main, autostart: false, scene) }

pub fn expect_run(input: Str, expected: CommandResult) {
  with_tool(() => { expect run_command("-", input: input) == expected })
}
