// What a returning client makes of mirrors that lag or lie.
import server/scenarios { CommandResult, run_command, write_file }
import ../main { expect_run, with_tool }

const handovers: Str = embed "../../examples/handovers.txt"
const liars: Str = embed "../../examples/liars.txt"

test "a returning client follows every handover" with scenarios {
  stdout = """
    maintainers
      reached roster 3 (3 of dee eve fay gus)
      published release 2 (birch)

    client laptop: up to date
      accepted roster 1 (2 of ann bo cy)
      accepted roster 2 (2 of cy dee eve)
      accepted roster 3 (3 of dee eve fay gus)
      trusts release 2 (birch)
      rejected release 1 (alder) from slow: has 0 of the 3 current members needed (departed: ann bo)

    client kiosk: behind
      accepted roster 1 (2 of ann bo cy)
      trusts release 1 (alder)

    """
  expect_run(handovers, CommandResult { stdout })
}

test "each lie is rejected with its reason" with scenarios {
  stdout = """
    maintainers
      reached roster 3 (3 of dee eve fay gus)
      published release 2 (birch)

    client laptop: up to date
      accepted roster 1 (2 of ann bo cy)
      accepted roster 2 (2 of cy dee eve)
      accepted roster 3 (3 of dee eve fay gus)
      trusts release 2 (birch)
      rejected roster 3 (3 of dee eve fay gus) from skipper: skips roster 2
      rejected roster 2 (2 of cy dee eve) from stripper: has 0 of the 2 incoming members needed
      rejected roster 2 (2 of cy dee eve) from padder: has 1 of the 2 outgoing members needed
      rejected roster 1 (2 of ann bo cy) from rewinder: not newer than roster 1
      rejected release 3 (backdoor) from thief: has 0 of the 3 current members needed (departed: ann bo)
      rejected roster 2 (2 of cy dee eve) from rewinder: not newer than roster 3

    """
  expect_run(liars, CommandResult { stdout })
}

test "with no honest mirror, each lie about the chain is rejected and the client stays behind"
    with scenarios {
  input = """
    maintainers ann bo cy dee eve fay
    founders 2 of ann bo
    mirror faker lies tamper
    mirror padder lies pad
    mirror stripper lies strip
    mirror skipper lies skip
    mirror rewinder lies rewind
    client laptop uses faker padder stripper skipper rewinder  # no honest mirror
    at 0 laptop sleeps
    at 10 ann proposes 2 of dee cy
    at 100 cy proposes 2 of eve fay
    at 200 laptop wakes
    end 300
    """
  stdout = """
    maintainers
      reached roster 3 (2 of eve fay)

    client laptop: behind
      accepted roster 1 (2 of ann bo)
      trusts no release
      rejected roster 2 (1 of faker) from faker: has 0 of the 2 outgoing members needed
      rejected roster 2 (2 of cy dee) from padder: has 1 of the 2 outgoing members needed
      rejected roster 2 (2 of cy dee) from stripper: has 0 of the 2 incoming members needed
      rejected roster 3 (2 of eve fay) from skipper: skips roster 2
      rejected roster 1 (2 of ann bo) from rewinder: not newer than roster 1

    """
  with_tool(() => {
    write_file("lies.txt", input)
    expect run_command("lies.txt") == CommandResult { stdout }
  })
}

test "an old release isn't newer just because the newest roster has its signers" with scenarios {
  input = """
    maintainers ann bo cy dee eve fay
    founders 2 of ann bo cy
    mirror hub
    mirror stale lies freeze
    client laptop uses hub stale
    at 0 ann sleeps
    at 0 bo releases 1 alder
    at 60 cy sleeps
    at 60 ann wakes
    at 90 bo releases 2 birch
    at 150 cy wakes
    at 180 ann proposes 2 of bo cy dee
    at 187 network splits ann hub stale laptop
    end 400
    """
  stdout = """
    maintainers
      reached roster 2 (2 of bo cy dee)
      published release 2 (birch)

    client laptop: behind
      accepted roster 1 (2 of ann bo cy)
      accepted roster 2 (2 of bo cy dee)
      no longer trusts release 2 (birch)
      rejected release 1 (alder) from stale: not newer than release 2
      rejected release 2 (birch) from hub: has 1 of the 2 current members needed (departed: ann)

    """
  expect_run(input, CommandResult { stdout })
}

test "a release under a roster that the client hasn't verified needs that roster" with scenarios {
  input = """
    maintainers ann bo cy
    founders 2 of ann bo
    mirror skipper lies skip
    client laptop uses skipper
    at 0 ann releases 1 alder
    at 60 laptop sleeps
    at 90 ann proposes 3 of ann bo cy
    at 150 cy releases 2 birch
    at 250 laptop wakes
    end 400
    """
  stdout = """
    maintainers
      reached roster 2 (3 of ann bo cy)
      published release 2 (birch)

    client laptop: behind
      accepted roster 1 (2 of ann bo)
      trusts release 1 (alder)
      rejected release 2 (birch) from skipper: needs roster 2

    """
  expect_run(input, CommandResult { stdout })
}
