// Proposals that are withdrawn or replaced.
import server/scenarios { CommandResult }
import ../main { expect_run }

test "a withdrawn proposal doesn't take over when its newcomers return" with scenarios {
  input = """
    maintainers ann bo cy dee eve fay
    founders 2 of ann bo cy
    mirror hub
    client laptop uses hub
    releases renew every 100 and last 250
    at 0 dee sleeps
    at 0 eve sleeps
    at 10 ann releases 1 alder
    at 40 ann proposes 2 of cy dee eve
    at 90 ann withdraws
    at 150 dee wakes
    at 150 eve wakes
    at 220 ann releases 2 birch
    end 490
    """
  stdout = """
    maintainers
      reached roster 1 (2 of ann bo cy)
      published release 2 (birch), expires at 650

    client laptop: up to date
      accepted roster 1 (2 of ann bo cy)
      trusts release 2 (birch), expires at 650

    """
  expect_run(input, CommandResult { stdout })
}

test "a withdrawn proposal doesn't seat again someone whom a rival removed" with scenarios {
  input = """
    maintainers ann bo cy dee eve fay
    founders 2 of ann bo cy
    mirror hub
    client laptop uses hub
    at 0 eve sleeps
    at 0 bo releases 1 alder
    at 40 ann proposes 4 of ann bo cy eve
    at 100 bo proposes 2 of ann bo dee
    at 400 ann withdraws
    at 3000 eve wakes
    end 3500
    """
  stdout = """
    maintainers
      reached roster 2 (2 of ann bo dee)
      published release 1 (alder)

    client laptop: up to date
      accepted roster 1 (2 of ann bo cy)
      accepted roster 2 (2 of ann bo dee)
      trusts release 1 (alder)

    """
  expect_run(input, CommandResult { stdout })
}

test "a maintainer proposes again after withdrawing, the same lineup or another" with scenarios {
  input = """
    maintainers ann bo cy dee eve fay
    founders 2 of ann bo cy
    mirror hub
    client laptop uses hub
    at 0 dee sleeps
    at 0 eve sleeps
    at 10 ann proposes 2 of cy dee eve
    at 50 ann withdraws
    at 100 ann proposes 2 of ann bo fay
    at 300 bo proposes 2 of bo dee eve
    at 350 bo withdraws
    at 400 dee wakes
    at 400 eve wakes
    at 500 bo proposes 2 of bo dee eve
    end 800
    """
  stdout = """
    maintainers
      reached roster 3 (2 of bo dee eve)

    client laptop: up to date
      accepted roster 1 (2 of ann bo cy)
      accepted roster 2 (2 of ann bo fay)
      accepted roster 3 (2 of bo dee eve)
      trusts no release

    """
  expect_run(input, CommandResult { stdout })
}

test "a sleeping outsider withdraws its proposal, and keeps its release" with scenarios {
  input = """
    maintainers ann bo cy dee eve fay
    founders 2 of ann bo cy
    mirror hub
    client laptop uses hub
    at 0 dee sleeps
    at 10 dee proposes 1 of dee
    at 10 dee releases 1 alder
    at 20 dee withdraws
    at 50 dee wakes
    at 100 ann proposes 2 of ann bo dee
    end 500
    """
  stdout = """
    maintainers
      reached roster 2 (2 of ann bo dee)
      published release 1 (alder)

    client laptop: up to date
      accepted roster 1 (2 of ann bo cy)
      accepted roster 2 (2 of ann bo dee)
      trusts release 1 (alder)

    """
  expect_run(input, CommandResult { stdout })
}

test "others' proposals of the same lineup stay pending" with scenarios {
  input = """
    maintainers ann bo cy dee eve fay
    founders 2 of ann bo cy
    mirror hub
    client laptop uses hub
    at 0 dee sleeps
    at 0 eve sleeps
    at 10 bo proposes 2 of cy dee eve
    at 20 ann proposes 2 of cy dee eve
    at 20 fay proposes 2 of cy dee eve
    at 100 bo withdraws
    at 200 dee wakes
    at 200 eve wakes
    end 600
    """
  stdout = """
    maintainers
      reached roster 2 (2 of cy dee eve)
      fay still proposes 2 of cy dee eve

    client laptop: up to date
      accepted roster 1 (2 of ann bo cy)
      accepted roster 2 (2 of cy dee eve)
      trusts no release

    """
  expect_run(input, CommandResult { stdout })
}

test "events on one tick happen in order, and with nothing pending a withdrawal does nothing"
    with scenarios {
  input = """
    maintainers ann bo cy dee eve fay
    founders 2 of ann bo cy
    mirror hub
    client laptop uses hub
    at 0 cy withdraws
    at 10 ann proposes 1 of ann
    at 10 ann withdraws
    at 100 bo withdraws
    at 100 bo proposes 2 of bo cy dee
    at 300 bo withdraws
    at 300 bo withdraws
    end 500
    """
  stdout = """
    maintainers
      reached roster 2 (2 of bo cy dee)

    client laptop: up to date
      accepted roster 1 (2 of ann bo cy)
      accepted roster 2 (2 of bo cy dee)
      trusts no release

    """
  expect_run(input, CommandResult { stdout })
}

test "a proposal that's replaced before it has a vote doesn't take over" with scenarios {
  input = """
    maintainers ann bo cy dee eve fay
    founders 2 of ann bo cy
    at 10 ann proposes 2 of cy dee eve
    at 15 ann sleeps
    at 50 ann proposes 2 of ann bo fay
    at 3000 ann wakes
    end 4000
    """
  stdout = """
    maintainers
      reached roster 2 (2 of ann bo fay)

    """
  expect_run(input, CommandResult { stdout })
}

test "a maintainer who has withdrawn doesn't hand a rival her own vote" with scenarios {
  input = """
    maintainers bo ann cy dee eve fay
    founders 2 of ann bo cy
    at 10 ann proposes 2 of cy dee eve
    at 15 bo sleeps
    at 15 cy sleeps
    at 20 ann sleeps
    at 50 ann withdraws
    at 60 bo wakes
    at 70 bo proposes 1 of bo
    at 80 bo withdraws
    at 90 bo proposes 2 of ann bo fay
    at 3000 ann wakes
    end 4000
    """
  stdout = """
    maintainers
      reached roster 2 (2 of ann bo fay)

    """
  expect_run(input, CommandResult { stdout })
}

test "a withdrawal after the choice leaves the chain waiting, and isn't reported as late"
    with scenarios {
  input = """
    maintainers ann bo cy dee eve
    founders 2 of ann bo cy
    at 10 ann proposes 2 of cy dee eve
    at 15 dee sleeps
    at 15 eve sleeps
    at 50 ann withdraws
    end 200
    """
  stdout = """
    maintainers
      reached roster 1 (2 of ann bo cy)
      waiting for roster 2 (2 of cy dee eve)

    """
  expect_run(input, CommandResult { stdout })
}
