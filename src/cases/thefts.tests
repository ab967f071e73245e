// What a mirror can do with a threshold of stolen keys.
import server/scenarios { CommandResult }
import ../main { expect_run }

const stolen_keys: Str = embed "../../examples/stolen-keys.txt"

test "a threshold of stolen keys only deceives a client that hears nobody else" with scenarios {
  stdout = """
    maintainers
      reached roster 2 (2 of cy dee eve)
      published release 1 (alder)

    client server: up to date
      accepted roster 1 (2 of ann bo cy)
      accepted roster 2 (2 of cy dee eve)
      trusts release 1 (alder)
      rejected roster 3 (1 of thief) from thief: has 0 of the 2 outgoing members needed
      rejected release 2 (backdoor) from thief: has 0 of the 2 current members needed (departed: ann bo)

    client laptop: halted
      accepted roster 1 (2 of ann bo cy)
      halted at a fork between roster 2 (2 of cy dee eve) and roster 2 (1 of thief)
      trusts no release
      rejected release 2 (backdoor) from thief: the chain is forked
      rejected release 1 (alder) from honest: the chain is forked

    client captive: DECEIVED into accepting roster 2 (1 of thief)
      accepted roster 1 (2 of ann bo cy)
      accepted roster 2 (1 of thief)
      trusts release 2 (backdoor)
      rejected roster 3 (1 of thief) from thief: has 0 of the 1 outgoing members needed

    """
  expect_run(stolen_keys, CommandResult { exit_code: 1, stdout })
}

test "a usurper halts a client that also hears the truth, and deceives one that doesn't"
    with scenarios {
  input = """
    maintainers ann bo cy dee
    founders 2 of ann bo
    mirror hub
    mirror thief lies usurp
    client laptop uses hub thief
    client kiosk uses thief
    at 0 laptop sleeps
    at 0 kiosk sleeps
    at 10 ann proposes 2 of cy dee
    at 100 thief steals ann bo
    at 150 laptop wakes
    at 150 kiosk wakes
    end 300
    """
  stdout = """
    maintainers
      reached roster 2 (2 of cy dee)

    client laptop: halted
      accepted roster 1 (2 of ann bo)
      halted at a fork between roster 2 (2 of cy dee) and roster 2 (1 of thief)
      trusts no release
      rejected release 1 (backdoor) from thief: the chain is forked

    client kiosk: DECEIVED into accepting roster 2 (1 of thief)
      accepted roster 1 (2 of ann bo)
      accepted roster 2 (1 of thief)
      trusts release 1 (backdoor)
      rejected roster 3 (1 of thief) from thief: has 0 of the 1 outgoing members needed

    """
  expect_run(input, CommandResult { exit_code: 1, stdout })
}

test "a deceived client recovers to a lower version, and keeps its verdict" with scenarios {
  input = """
    maintainers ann bo cy dee eve fay
    founders 2 of ann bo cy
    mirror hub
    mirror thief lies backdoor
    client laptop uses hub thief
    at 0 laptop sleeps
    at 10 ann releases 1 alder
    at 50 bo proposes 2 of cy dee eve
    at 150 thief steals ann bo
    at 150 hub sleeps
    at 160 laptop wakes
    at 300 hub wakes
    end 500
    """
  stdout = """
    maintainers
      reached roster 2 (2 of cy dee eve)
      published release 1 (alder)

    client laptop: DECEIVED into trusting release 2 (backdoor)
      accepted roster 1 (2 of ann bo cy)
      accepted roster 2 (2 of cy dee eve)
      trusts release 1 (alder)
      rejected release 2 (backdoor) from thief: has 0 of the 2 current members needed (departed: ann bo)

    """
  expect_run(input, CommandResult { exit_code: 1, stdout })
}

test "a deceived client recovers to the same version, and keeps its verdict" with scenarios {
  input = """
    maintainers ann bo cy dee eve fay
    founders 2 of ann bo cy
    mirror hub
    mirror thief lies backdoor
    client laptop uses hub thief
    at 0 laptop sleeps
    at 10 ann releases 1 alder
    at 50 bo proposes 2 of cy dee eve
    at 150 thief steals ann bo
    at 150 hub sleeps
    at 160 laptop wakes
    at 290 laptop sleeps
    at 300 hub wakes
    at 350 dee releases 2 birch
    at 450 laptop wakes
    end 600
    """
  stdout = """
    maintainers
      reached roster 2 (2 of cy dee eve)
      published release 2 (birch)

    client laptop: DECEIVED into trusting release 2 (backdoor)
      accepted roster 1 (2 of ann bo cy)
      accepted roster 2 (2 of cy dee eve)
      trusts release 2 (birch)
      rejected release 3 (backdoor) from thief: has 0 of the 2 current members needed (departed: ann bo)

    """
  expect_run(input, CommandResult { exit_code: 1, stdout })
}

test "a thief dates its forgery in the present period" with scenarios {
  input = """
    maintainers ann bo cy dee eve fay
    founders 2 of ann bo cy
    releases renew every 100 and last 250
    mirror thief lies backdoor
    client laptop uses thief
    at 0 laptop sleeps
    at 10 ann releases 1 alder
    at 140 bo proposes 2 of cy dee eve
    at 520 thief steals ann bo
    at 530 laptop wakes
    at 580 thief sleeps
    end 890
    """
  stdout = """
    maintainers
      reached roster 2 (2 of cy dee eve)
      published release 1 (alder), expires at 1050

    client laptop: DECEIVED into trusting release 2 (backdoor)
      accepted roster 1 (2 of ann bo cy)
      no longer trusts release 2 (backdoor), expired at 750
      lapses: 1, first at 750

    """
  expect_run(input, CommandResult { exit_code: 1, stdout })
}

test "a forgery with the sitting members' keys keeps out the real release after it expires"
    with scenarios {
  input = """
    maintainers ann bo cy
    founders 2 of ann bo cy
    releases renew every 100 and last 250
    mirror hub
    mirror thief lies backdoor
    client laptop uses hub thief
    at 0 laptop sleeps
    at 0 ann releases 1 alder
    at 120 thief steals ann bo
    at 130 laptop wakes
    at 150 thief sleeps
    end 490
    """
  stdout = """
    maintainers
      reached roster 1 (2 of ann bo cy)
      published release 1 (alder), expires at 650

    client laptop: DECEIVED into trusting release 2 (backdoor)
      accepted roster 1 (2 of ann bo cy)
      no longer trusts release 2 (backdoor), expired at 350
      lapses: 1, first at 350
      rejected release 1 (alder) from hub: not newer than release 2

    """
  expect_run(input, CommandResult { exit_code: 1, stdout })
}
