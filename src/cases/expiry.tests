// Releases that are renewed or expire, and the lapses that clients count.
import server/scenarios { CommandResult }
import ../main { expect_run }

test "a frozen or redated release expires, unless another mirror brings the news" with scenarios {
  input = """
    maintainers ann bo cy dee eve fay
    founders 2 of ann bo cy
    releases renew every 100 and last 250
    mirror hub
    mirror ice lies freeze
    mirror faker lies redate
    client laptop uses hub ice
    client kiosk uses ice
    client till uses faker
    at 10 ann releases 1 alder
    at 140 bo releases 2 birch
    end 490
    """
  stdout = """
    maintainers
      reached roster 1 (2 of ann bo cy)
      published release 2 (birch), expires at 650

    client laptop: up to date
      accepted roster 1 (2 of ann bo cy)
      trusts release 2 (birch), expires at 650
      rejected release 1 (alder) from ice: not newer than release 2
      rejected release 1 (alder) from ice: expired

    client kiosk: expired
      accepted roster 1 (2 of ann bo cy)
      no longer trusts release 1 (alder), expired at 250
      lapses: 1, first at 250
      rejected release 1 (alder) from ice: expired

    client till: expired
      accepted roster 1 (2 of ann bo cy)
      no longer trusts release 1 (alder), expired at 250
      lapses: 1, first at 250
      rejected release 1 (alder) from faker: has 0 of the 2 current members needed

    """
  expect_run(input, CommandResult { stdout })
}

test "trust ends while a client sleeps, and renewals go on without the publisher" with scenarios {
  input = """
    maintainers ann bo cy dee eve fay
    founders 2 of ann bo cy
    releases renew every 100 and last 250
    mirror hub
    client laptop uses hub
    client kiosk uses hub
    at 10 ann releases 1 alder
    at 60 ann sleeps
    at 190 laptop sleeps
    at 290 network splits kiosk
    end 350
    """
  stdout = """
    maintainers
      reached roster 1 (2 of ann bo cy)
      published release 1 (alder), expires at 550

    client laptop: expired
      accepted roster 1 (2 of ann bo cy)
      no longer trusts release 1 (alder), expired at 350
      lapses: 1, first at 350

    client kiosk: up to date
      accepted roster 1 (2 of ann bo cy)
      trusts release 1 (alder), expires at 450

    """
  expect_run(input, CommandResult { stdout })
}

test "each long outage of the maintainers is a lapse, and they then get to the present date"
    with scenarios {
  input = """
    maintainers ann bo cy dee eve fay
    founders 2 of ann bo cy
    releases renew every 100 and last 250
    mirror hub
    client laptop uses hub
    at 10 ann releases 1 alder
    at 160 bo sleeps
    at 160 cy sleeps
    at 460 bo wakes
    at 560 ann sleeps
    at 950 cy wakes
    end 999
    """
  stdout = """
    maintainers
      reached roster 1 (2 of ann bo cy)
      published release 1 (alder), expires at 1150

    client laptop: up to date
      accepted roster 1 (2 of ann bo cy)
      trusts release 1 (alder), expires at 1150
      lapses: 2, first at 350
      rejected release 1 (alder) from hub: expired

    """
  expect_run(input, CommandResult { stdout })
}

test "a mirror's lag uses up a release's lifetime" with scenarios {
  input = """
    maintainers ann bo cy dee eve fay
    founders 2 of ann bo cy
    releases renew every 100 and last 250
    mirror hub
    mirror near lags 100
    mirror far lags 200
    mirror remote lags 300
    client server uses near hub remote
    client laptop uses near
    client kiosk uses far
    client till uses remote
    at 0 ann releases 1 alder
    end 590
    """
  stdout = """
    maintainers
      reached roster 1 (2 of ann bo cy)
      published release 1 (alder), expires at 750

    client server: up to date
      accepted roster 1 (2 of ann bo cy)
      trusts release 1 (alder), expires at 750
      rejected release 1 (alder) from remote: expired

    client laptop: up to date
      accepted roster 1 (2 of ann bo cy)
      trusts release 1 (alder), expires at 650

    client kiosk: expired
      accepted roster 1 (2 of ann bo cy)
      no longer trusts release 1 (alder), expired at 550
      lapses: 4, first at 250
      rejected release 1 (alder) from far: expired

    client till: behind
      accepted roster 1 (2 of ann bo cy)
      trusts no release
      rejected release 1 (alder) from remote: expired

    """
  expect_run(input, CommandResult { stdout })
}

test "a long absence is one lapse, and the newest roster renews the release" with scenarios {
  input = """
    maintainers ann bo cy dee eve fay
    founders 2 of ann bo cy
    releases renew every 100 and last 250
    mirror hub
    client laptop uses hub
    at 10 ann releases 1 alder
    at 90 laptop sleeps
    at 140 bo proposes 2 of cy dee eve
    at 340 dee releases 2 birch
    at 540 eve proposes 2 of dee eve fay
    at 2040 laptop wakes
    end 2090
    """
  stdout = """
    maintainers
      reached roster 3 (2 of dee eve fay)
      published release 2 (birch), expires at 2250

    client laptop: up to date
      accepted roster 1 (2 of ann bo cy)
      accepted roster 2 (2 of cy dee eve)
      accepted roster 3 (2 of dee eve fay)
      trusts release 2 (birch), expires at 2250
      lapses: 1, first at 250

    """
  expect_run(input, CommandResult { stdout })
}

test "a stuck handover lets the release expire" with scenarios {
  input = """
    maintainers ann bo cy dee eve fay
    founders 2 of ann bo cy
    releases renew every 100 and last 250
    mirror hub
    client laptop uses hub
    at 10 ann releases 1 alder
    at 150 ann proposes 2 of cy dee eve
    at 153 dee sleeps
    at 153 eve sleeps
    end 590
    """
  stdout = """
    maintainers
      reached roster 1 (2 of ann bo cy)
      published release 1 (alder), expired at 350
      waiting for roster 2 (2 of cy dee eve)
      ann still proposes 2 of cy dee eve

    client laptop: expired
      accepted roster 1 (2 of ann bo cy)
      no longer trusts release 1 (alder), expired at 350
      lapses: 1, first at 350
      rejected release 1 (alder) from hub: expired

    """
  expect_run(input, CommandResult { stdout })
}
