// Polls in which, for a while, no mirror can reach the client.
import server/scenarios { CommandResult }
import ../main { expect_run }

test "a machine that's cut off in mid-poll doesn't hear a thief alone" with scenarios {
  input = """
    maintainers ann bo cy dee eve
    founders 2 of ann bo cy
    network delay 3
    mirror hub
    mirror thief lies backdoor
    client laptop uses hub thief
    at 0 laptop sleeps
    at 0 bo releases 1 alder
    at 10 ann proposes 2 of cy dee eve
    at 200 thief steals ann bo
    at 210 laptop wakes
    at 214 network splits laptop
    at 400 network heals
    end 800
    """
  stdout = """
    maintainers
      reached roster 2 (2 of cy dee eve)
      published release 1 (alder)

    client laptop: up to date
      accepted roster 1 (2 of ann bo cy)
      accepted roster 2 (2 of cy dee eve)
      trusts release 1 (alder)
      rejected release 2 (backdoor) from thief: has 0 of the 2 current members needed (departed: ann bo)

    """
  expect_run(input, CommandResult { stdout })
}

test "after a cut, a dead mirror is left out, and one that was briefly down isn't" with scenarios {
  input = """
    maintainers ann bo cy dee eve
    founders 2 of ann bo cy
    mirror hub
    mirror thief lies backdoor
    mirror dead
    client laptop uses hub thief dead
    at 0 laptop sleeps
    at 0 dead sleeps
    at 0 bo releases 1 alder
    at 10 ann proposes 2 of cy dee eve
    at 200 thief steals ann bo
    at 209 hub sleeps
    at 210 laptop wakes
    at 213 hub wakes
    at 213 network splits laptop
    at 400 network heals
    end 800
    """
  stdout = """
    maintainers
      reached roster 2 (2 of cy dee eve)
      published release 1 (alder)

    client laptop: up to date
      accepted roster 1 (2 of ann bo cy)
      accepted roster 2 (2 of cy dee eve)
      trusts release 1 (alder)
      rejected release 2 (backdoor) from thief: has 0 of the 2 current members needed (departed: ann bo)

    """
  expect_run(input, CommandResult { stdout })
}

test "an honest answer from before a long cut doesn't stand in for a fresh one" with scenarios {
  input = """
    maintainers ann bo cy dee eve
    founders 2 of ann bo cy
    mirror hub
    mirror thief lies backdoor
    client laptop uses hub thief
    at 0 laptop sleeps
    at 0 thief sleeps
    at 0 bo releases 1 alder
    at 210 laptop wakes
    at 213 network splits laptop
    at 300 thief wakes
    at 500 ann proposes 2 of cy dee eve
    at 1000 thief steals ann bo
    at 3000 network heals
    end 3400
    """
  stdout = """
    maintainers
      reached roster 2 (2 of cy dee eve)
      published release 1 (alder)

    client laptop: up to date
      accepted roster 1 (2 of ann bo cy)
      accepted roster 2 (2 of cy dee eve)
      trusts release 1 (alder)
      rejected release 2 (backdoor) from thief: has 0 of the 2 current members needed (departed: ann bo)

    """
  expect_run(input, CommandResult { stdout })
}

test "an outage of one tick makes a client wait longer for a dead mirror" with scenarios {
  input = """
    maintainers ann bo cy
    founders 2 of ann bo cy
    network delay 2
    mirror hub
    mirror dead
    client laptop uses hub dead
    client kiosk uses hub dead
    at 0 dead sleeps
    at 0 laptop sleeps
    at 0 kiosk sleeps
    at 0 ann releases 1 alder
    at 50 laptop wakes
    at 50 kiosk wakes
    at 71 network splits kiosk
    at 72 network heals
    end 99
    """
  stdout = """
    maintainers
      reached roster 1 (2 of ann bo cy)
      published release 1 (alder)

    client laptop: up to date
      accepted roster 1 (2 of ann bo cy)
      trusts release 1 (alder)

    client kiosk: behind
      accepted roster 1 (2 of ann bo cy)
      trusts no release

    """
  expect_run(input, CommandResult { stdout })
}

test "an answer outlasts an outage of eight retries, but not one of nine" with scenarios {
  input = """
    maintainers ann bo cy dee
    founders 2 of ann bo
    mirror hub
    mirror early lies freeze
    mirror late lies freeze
    client laptop uses hub early
    client kiosk uses hub late
    at 0 laptop sleeps
    at 0 kiosk sleeps
    at 0 early sleeps
    at 0 late sleeps
    at 10 ann proposes 2 of cy dee
    at 210 laptop wakes
    at 210 kiosk wakes
    at 213 hub sleeps
    at 237 early wakes
    at 238 late wakes
    end 400
    """
  stdout = """
    maintainers
      reached roster 2 (2 of cy dee)

    client laptop: up to date
      accepted roster 1 (2 of ann bo)
      accepted roster 2 (2 of cy dee)
      trusts no release

    client kiosk: behind
      accepted roster 1 (2 of ann bo)
      trusts no release

    """
  expect_run(input, CommandResult { stdout })
}
