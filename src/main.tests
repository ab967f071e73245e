// These tests run the real main on a simulated machine.
import server/scenarios { CommandResult, run_command, write_file }

const handovers: Str = embed "../examples/handovers.txt"
const liars: Str = embed "../examples/liars.txt"
const stolen_keys: Str = embed "../examples/stolen-keys.txt"

fn with_tool(scene: fn()) { scenarios.run(main, autostart: false, scene) }

test "a returning client follows every handover" with scenarios {
  stdout = """
    maintainers
      reached roster 3 (3 of dee eve fay gus)
      published release 2 (birch)

    client laptop: up to date
      accepted roster 1 (2 of ann bo cy)
      accepted roster 2 (2 of cy dee eve)
      accepted roster 3 (3 of dee eve fay gus)
      trusts release 2 (birch)
      rejected release 1 (alder) from slow: has 0 of the 3 current members needed (departed: ann bo)

    client kiosk: behind
      accepted roster 1 (2 of ann bo cy)
      trusts release 1 (alder)

    """
  with_tool(() => {
    expect run_command("-", input: handovers) == CommandResult { stdout }
  })
}

test "each lie is rejected with its reason" with scenarios {
  stdout = """
    maintainers
      reached roster 3 (3 of dee eve fay gus)
      published release 2 (birch)

    client laptop: up to date
      accepted roster 1 (2 of ann bo cy)
      accepted roster 2 (2 of cy dee eve)
      accepted roster 3 (3 of dee eve fay gus)
      trusts release 2 (birch)
      rejected roster 1 (2 of ann bo cy) from rewinder: not newer than roster 1
      rejected roster 3 (3 of dee eve fay gus) from skipper: skips roster 2
      rejected roster 2 (2 of cy dee eve) from padder: has 1 of the 2 outgoing members needed
      rejected roster 2 (2 of cy dee eve) from stripper: has 1 of the 2 incoming members needed
      rejected release 3 (backdoor) from thief: has 0 of the 3 current members needed (departed: ann bo)
      rejected roster 2 (2 of cy dee eve) from rewinder: not newer than roster 3

    """
  with_tool(() => {
    expect run_command("-", input: liars) == CommandResult { stdout }
  })
}

test "a threshold of stolen keys only deceives a client that hears nobody else" with scenarios {
  stdout = """
    maintainers
      reached roster 2 (2 of cy dee eve)
      published release 1 (alder)

    client server: up to date
      accepted roster 1 (2 of ann bo cy)
      accepted roster 2 (2 of cy dee eve)
      trusts release 1 (alder)
      rejected roster 3 (1 of thief) from thief: has 0 of the 2 outgoing members needed
      rejected release 2 (backdoor) from thief: has 0 of the 2 current members needed (departed: ann bo)

    client laptop: halted
      accepted roster 1 (2 of ann bo cy)
      halted at a fork between roster 2 (2 of cy dee eve) and roster 2 (1 of thief)
      trusts no release
      rejected release 2 (backdoor) from thief: the chain is forked
      rejected release 1 (alder) from honest: the chain is forked

    client captive: DECEIVED into accepting roster 2 (1 of thief)
      accepted roster 1 (2 of ann bo cy)
      accepted roster 2 (1 of thief)
      trusts release 2 (backdoor)
      rejected roster 3 (1 of thief) from thief: has 0 of the 1 outgoing members needed

    """
  with_tool(() => {
    expect run_command("-", input: stolen_keys) == CommandResult { exit_code: 1, stdout }
  })
}

fn refused(message: Str) -> CommandResult {
  CommandResult { exit_code: 2, stderr: "roster: {message}\n" }
}

test "bad input is explained" with scenarios {
  with_tool(() => {
    write_file("binary", [u8(255)])
    expect run_command("binary") == refused("the scenario isn't UTF-8")
    expect run_command("missing") == refused(`"missing": no such file or folder`)
    expect run_command("-", input: "\nat 1 x wakes") == refused("line 2: x hasn't been declared")
    expect run_command("- --seed many").exit_code == 2
  })
}
