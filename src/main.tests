// These tests run the real main on a simulated machine.
import server/scenarios { CommandResult, run_command, write_file }

const handovers: Str = embed "../examples/handovers.txt"

fn with_tool(scene: fn()) { scenarios.run(main, autostart: false, scene) }

test "a returning client follows every handover" with scenarios {
  stdout = """
    client laptop
      accepted roster 1 (2 of ann bo cy)
      accepted roster 2 (2 of cy dee eve)
      accepted roster 3 (3 of dee eve fay gus)
      trusts release 2 (birch)
      rejected release 1 (alder) from slow: has 0 of the 3 current members needed (departed: ann bo)

    client kiosk
      accepted roster 1 (2 of ann bo cy)
      trusts release 1 (alder)

    """
  with_tool(() => {
    expect run_command("-", input: handovers) == CommandResult { stdout }
  })
}

fn refused(message: Str) -> CommandResult {
  CommandResult { exit_code: 2, stderr: "roster: {message}\n" }
}

test "bad input is explained" with scenarios {
  with_tool(() => {
    write_file("binary", [u8(255)])
    expect run_command("binary") == refused("the scenario isn't UTF-8")
    expect run_command("missing") == refused(`"missing": no such file or folder`)
    expect run_command("-", input: "\nat 1 x wakes") == refused("line 2: x hasn't been declared")
    expect run_command("- --seed many").exit_code == 2
  })
}
