// When a proposal goes to a vote, gets stuck or ends.
import server/scenarios { CommandResult }
import ../main { expect_run }

test "a stuck handover is reported, with the releases that wait for it" with scenarios {
  input = """
    maintainers ann bo cy dee eve fay
    founders 2 of ann bo cy
    mirror hub
    client laptop uses hub
    at 0 ann releases 1 alder
    at 60 ann proposes 2 of cy dee eve
    at 64 dee sleeps
    at 64 eve sleeps
    at 200 cy releases 2 birch
    at 200 bo releases 3 cedar
    end 400
    """
  stdout = """
    maintainers
      reached roster 1 (2 of ann bo cy)
      published release 1 (alder)
      waiting for roster 2 (2 of cy dee eve)
      ann still proposes 2 of cy dee eve
      bo still asks for release 3 (cedar)
      cy still asks for release 2 (birch)

    client laptop: up to date
      accepted roster 1 (2 of ann bo cy)
      trusts release 1 (alder)

    """
  expect_run(input, CommandResult { stdout })
}

test "once the handover finishes, only the departed member's release still waits" with scenarios {
  input = """
    maintainers ann bo cy dee eve fay
    founders 2 of ann bo cy
    mirror hub
    client laptop uses hub
    at 0 ann releases 1 alder
    at 60 ann proposes 2 of cy dee eve
    at 64 dee sleeps
    at 64 eve sleeps
    at 200 cy releases 2 birch
    at 200 bo releases 3 cedar
    at 400 laptop sleeps
    at 450 dee wakes
    at 600 laptop wakes
    end 700
    """
  stdout = """
    maintainers
      reached roster 2 (2 of cy dee eve)
      published release 2 (birch)
      bo still asks for release 3 (cedar)

    client laptop: up to date
      accepted roster 1 (2 of ann bo cy)
      accepted roster 2 (2 of cy dee eve)
      trusts release 2 (birch)

    """
  expect_run(input, CommandResult { stdout })
}

test "answers on either side of a proposer's long sleep don't start a vote" with scenarios {
  input = """
    maintainers ann bo cy dee eve
    founders 2 of ann bo cy
    releases renew every 100 and last 250
    mirror hub
    client laptop uses hub
    at 0 bo releases 1 alder
    at 0 eve sleeps
    at 10 ann proposes 2 of dee eve
    at 15 ann sleeps
    at 20 dee sleeps
    at 2000 eve wakes
    at 3000 ann wakes
    at 3150 bo proposes 2 of ann bo
    end 9050
    """
  stdout = """
    maintainers
      reached roster 2 (2 of ann bo)
      published release 1 (alder), expires at 9250
      ann still proposes 2 of dee eve

    client laptop: up to date
      accepted roster 1 (2 of ann bo cy)
      accepted roster 2 (2 of ann bo)
      trusts release 1 (alder), expires at 9250

    """
  expect_run(input, CommandResult { stdout })
}

test "a proposal that has already succeeded doesn't undo a later handover" with scenarios {
  input = """
    maintainers ann bo cy dee eve fay
    founders 2 of ann bo cy
    network delay 2
    at 0 bo sleeps
    at 5 bo proposes 2 of cy dee eve
    at 10 ann proposes 2 of cy dee eve
    at 21 bo wakes
    at 3000 cy proposes 2 of bo cy fay
    end 4000
    """
  stdout = """
    maintainers
      reached roster 3 (2 of bo cy fay)

    """
  expect_run(input, CommandResult { stdout })
}
