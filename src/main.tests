// Runs the real main on a simulated machine, for the tests in cases/.
import server/scenarios { CommandResult, run_command, write_file }

pub fn with_tool(scene: fn()) { scenarios.run(main, autostart: false, scene) }

pub fn expect_run(input: Str, expected: CommandResult) {
  with_tool(() => { expect run_command("-", input: input) == expected })
}

test "a release that's asked for after a removal stays unpublished" with scenarios {
  input = """
    maintainers ann bo cy dee eve fay
    founders 2 of ann bo cy
    mirror hub
    client laptop uses hub
    at 0 cy sleeps
    at 0 ann releases 1 alder
    at 60 ann proposes 2 of dee eve fay
    at 67 network splits ann hub laptop
    at 200 bo sleeps
    at 300 cy wakes
    at 300 cy releases 2 rogue
    at 400 bo wakes
    at 500 network heals
    end 1000
    """
  stdout = """
    maintainers
      reached roster 2 (2 of dee eve fay)
      published release 1 (alder)
      cy still asks for release 2 (rogue)

    client laptop: up to date
      accepted roster 1 (2 of ann bo cy)
      accepted roster 2 (2 of dee eve fay)
      trusts release 1 (alder)
      rejected release 1 (alder) from hub: has 0 of the 2 current members needed (departed: ann bo)

    """
  expect_run(input, CommandResult { stdout })
}

test "each maintainer's highest unpublished release is listed, in the order declared"
    with scenarios {
  input = """
    maintainers eve dee ann bo cy fay
    founders 2 of ann bo cy
    at 0 ann releases 5 elm
    at 60 bo releases 3 cedar
    at 60 dee releases 7 gum
    at 70 dee releases 6 fir
    at 80 eve releases 9 ivy
    at 90 fay proposes 1 of fay
    end 200
    """
  stdout = """
    maintainers
      reached roster 1 (2 of ann bo cy)
      published release 5 (elm)
      fay still proposes 1 of fay
      eve still asks for release 9 (ivy)
      dee still asks for release 7 (gum)

    """
  expect_run(input, CommandResult { stdout })
}

test "a release that waits is listed when nothing is published" with scenarios {
  input = """
    maintainers ann bo
    founders 2 of ann bo
    at 0 bo sleeps
    at 0 ann releases 0 acorn
    end 100
    """
  stdout = """
    maintainers
      reached roster 1 (2 of ann bo)
      ann still asks for release 0 (acorn)

    """
  expect_run(input, CommandResult { stdout })
}

test "a frozen or redated release expires, unless another mirror brings the news" with scenarios {
  input = """
    maintainers ann bo cy dee eve fay
    founders 2 of ann bo cy
    releases renew every 100 and last 250
    mirror hub
    mirror ice lies freeze
    mirror faker lies redate
    client laptop uses hub ice
    client kiosk uses ice
    client till uses faker
    at 10 ann releases 1 alder
    at 140 bo releases 2 birch
    end 490
    """
  stdout = """
    maintainers
      reached roster 1 (2 of ann bo cy)
      published release 2 (birch), expires at 650

    client laptop: up to date
      accepted roster 1 (2 of ann bo cy)
      trusts release 2 (birch), expires at 650
      rejected release 1 (alder) from ice: not newer than release 2
      rejected release 1 (alder) from ice: expired

    client kiosk: expired
      accepted roster 1 (2 of ann bo cy)
      no longer trusts release 1 (alder), expired at 250
      lapses: 1, first at 250
      rejected release 1 (alder) from ice: expired

    client till: expired
      accepted roster 1 (2 of ann bo cy)
      no longer trusts release 1 (alder), expired at 250
      lapses: 1, first at 250
      rejected release 1 (alder) from faker: has 0 of the 2 current members needed

    """
  expect_run(input, CommandResult { stdout })
}

test "trust ends while a client sleeps, and renewals go on without the publisher" with scenarios {
  input = """
    maintainers ann bo cy dee eve fay
    founders 2 of ann bo cy
    releases renew every 100 and last 250
    mirror hub
    client laptop uses hub
    client kiosk uses hub
    at 10 ann releases 1 alder
    at 60 ann sleeps
    at 190 laptop sleeps
    at 290 network splits kiosk
    end 350
    """
  stdout = """
    maintainers
      reached roster 1 (2 of ann bo cy)
      published release 1 (alder), expires at 550

    client laptop: expired
      accepted roster 1 (2 of ann bo cy)
      no longer trusts release 1 (alder), expired at 350
      lapses: 1, first at 350

    client kiosk: up to date
      accepted roster 1 (2 of ann bo cy)
      trusts release 1 (alder), expires at 450

    """
  expect_run(input, CommandResult { stdout })
}

test "each long outage of the maintainers is a lapse, and they then get to the present date"
    with scenarios {
  input = """
    maintainers ann bo cy dee eve fay
    founders 2 of ann bo cy
    releases renew every 100 and last 250
    mirror hub
    client laptop uses hub
    at 10 ann releases 1 alder
    at 160 bo sleeps
    at 160 cy sleeps
    at 460 bo wakes
    at 560 ann sleeps
    at 950 cy wakes
    end 999
    """
  stdout = """
    maintainers
      reached roster 1 (2 of ann bo cy)
      published release 1 (alder), expires at 1150

    client laptop: up to date
      accepted roster 1 (2 of ann bo cy)
      trusts release 1 (alder), expires at 1150
      lapses: 2, first at 350
      rejected release 1 (alder) from hub: expired

    """
  expect_run(input, CommandResult { stdout })
}

test "a mirror's lag uses up a release's lifetime" with scenarios {
  input = """
    maintainers ann bo cy dee eve fay
    founders 2 of ann bo cy
    releases renew every 100 and last 250
    mirror hub
    mirror near lags 100
    mirror far lags 200
    mirror remote lags 300
    client server uses near hub remote
    client laptop uses near
    client kiosk uses far
    client till uses remote
    at 0 ann releases 1 alder
    end 590
    """
  stdout = """
    maintainers
      reached roster 1 (2 of ann bo cy)
      published release 1 (alder), expires at 750

    client server: up to date
      accepted roster 1 (2 of ann bo cy)
      trusts release 1 (alder), expires at 750
      rejected release 1 (alder) from remote: expired

    client laptop: up to date
      accepted roster 1 (2 of ann bo cy)
      trusts release 1 (alder), expires at 650

    client kiosk: expired
      accepted roster 1 (2 of ann bo cy)
      no longer trusts release 1 (alder), expired at 550
      lapses: 4, first at 250
      rejected release 1 (alder) from far: expired

    client till: behind
      accepted roster 1 (2 of ann bo cy)
      trusts no release
      rejected release 1 (alder) from remote: expired

    """
  expect_run(input, CommandResult { stdout })
}

test "a long absence is one lapse, and the newest roster renews the release" with scenarios {
  input = """
    maintainers ann bo cy dee eve fay
    founders 2 of ann bo cy
    releases renew every 100 and last 250
    mirror hub
    client laptop uses hub
    at 10 ann releases 1 alder
    at 90 laptop sleeps
    at 140 bo proposes 2 of cy dee eve
    at 340 dee releases 2 birch
    at 540 eve proposes 2 of dee eve fay
    at 2040 laptop wakes
    end 2090
    """
  stdout = """
    maintainers
      reached roster 3 (2 of dee eve fay)
      published release 2 (birch), expires at 2250

    client laptop: up to date
      accepted roster 1 (2 of ann bo cy)
      accepted roster 2 (2 of cy dee eve)
      accepted roster 3 (2 of dee eve fay)
      trusts release 2 (birch), expires at 2250
      lapses: 1, first at 250

    """
  expect_run(input, CommandResult { stdout })
}

test "a stuck handover lets the release expire" with scenarios {
  input = """
    maintainers ann bo cy dee eve fay
    founders 2 of ann bo cy
    releases renew every 100 and last 250
    mirror hub
    client laptop uses hub
    at 10 ann releases 1 alder
    at 150 ann proposes 2 of cy dee eve
    at 153 dee sleeps
    at 153 eve sleeps
    end 590
    """
  stdout = """
    maintainers
      reached roster 1 (2 of ann bo cy)
      published release 1 (alder), expired at 350
      waiting for roster 2 (2 of cy dee eve)
      ann still proposes 2 of cy dee eve

    client laptop: expired
      accepted roster 1 (2 of ann bo cy)
      no longer trusts release 1 (alder), expired at 350
      lapses: 1, first at 350
      rejected release 1 (alder) from hub: expired

    """
  expect_run(input, CommandResult { stdout })
}

fn refused(message: Str) -> CommandResult {
  CommandResult { exit_code: 2, stderr: "roster: {message}\n" }
}

test "bad input is explained" with scenarios {
  with_tool(() => {
    write_file("binary", [u8(255)])
    expect run_command("binary") == refused("the scenario isn't UTF-8")
    expect run_command("missing") == refused(`"missing": no such file or folder`)
    expect run_command("-", input: "\nat 1 x wakes") == refused("line 2: x hasn't been declared")
    expect run_command("- --seed many").exit_code == 2
  })
}

test "a lifetime that's no longer than the period is bad input" with scenarios {
  input = """
    maintainers ann bo cy dee eve fay
    founders 2 of ann bo cy
    releases renew every 100 and last 100
    end 200
    """
  expect_run(input, refused("line 3: a release has to last longer than the period"))
}

test "only a maintainer can withdraw" with scenarios {
  input = """
    maintainers ann bo cy dee eve fay
    founders 2 of ann bo cy
    mirror hub
    client laptop uses hub
    at 10 hub withdraws
    end 100
    """
  expect_run(input, refused("line 5: hub is a mirror, and not a maintainer"))
}

test "no word follows `withdraws`" with scenarios {
  input = """
    maintainers ann bo cy dee eve fay
    founders 2 of ann bo cy
    mirror hub
    client laptop uses hub
    at 10 ann proposes 2 of cy dee eve
    at 10 ann withdraws 2 of cy dee eve
    end 100
    """
  expect_run(input, refused("line 6: can't understand the event `ann withdraws 2 of cy dee eve`"))
}

test "a machine that's cut off in mid-poll doesn't hear a thief alone" with scenarios {
  input = """
    maintainers ann bo cy dee eve
    founders 2 of ann bo cy
    network delay 3
    mirror hub
    mirror thief lies backdoor
    client laptop uses hub thief
    at 0 laptop sleeps
    at 0 bo releases 1 alder
    at 10 ann proposes 2 of cy dee eve
    at 200 thief steals ann bo
    at 210 laptop wakes
    at 214 network splits laptop
    at 400 network heals
    end 800
    """
  stdout = """
    maintainers
      reached roster 2 (2 of cy dee eve)
      published release 1 (alder)

    client laptop: up to date
      accepted roster 1 (2 of ann bo cy)
      accepted roster 2 (2 of cy dee eve)
      trusts release 1 (alder)
      rejected release 2 (backdoor) from thief: has 0 of the 2 current members needed (departed: ann bo)

    """
  expect_run(input, CommandResult { stdout })
}

test "after a cut, a dead mirror is left out, and one that was briefly down isn't" with scenarios {
  input = """
    maintainers ann bo cy dee eve
    founders 2 of ann bo cy
    mirror hub
    mirror thief lies backdoor
    mirror dead
    client laptop uses hub thief dead
    at 0 laptop sleeps
    at 0 dead sleeps
    at 0 bo releases 1 alder
    at 10 ann proposes 2 of cy dee eve
    at 200 thief steals ann bo
    at 209 hub sleeps
    at 210 laptop wakes
    at 213 hub wakes
    at 213 network splits laptop
    at 400 network heals
    end 800
    """
  stdout = """
    maintainers
      reached roster 2 (2 of cy dee eve)
      published release 1 (alder)

    client laptop: up to date
      accepted roster 1 (2 of ann bo cy)
      accepted roster 2 (2 of cy dee eve)
      trusts release 1 (alder)
      rejected release 2 (backdoor) from thief: has 0 of the 2 current members needed (departed: ann bo)

    """
  expect_run(input, CommandResult { stdout })
}

test "an honest answer from before a long cut doesn't stand in for a fresh one" with scenarios {
  input = """
    maintainers ann bo cy dee eve
    founders 2 of ann bo cy
    mirror hub
    mirror thief lies backdoor
    client laptop uses hub thief
    at 0 laptop sleeps
    at 0 thief sleeps
    at 0 bo releases 1 alder
    at 210 laptop wakes
    at 213 network splits laptop
    at 300 thief wakes
    at 500 ann proposes 2 of cy dee eve
    at 1000 thief steals ann bo
    at 3000 network heals
    end 3400
    """
  stdout = """
    maintainers
      reached roster 2 (2 of cy dee eve)
      published release 1 (alder)

    client laptop: up to date
      accepted roster 1 (2 of ann bo cy)
      accepted roster 2 (2 of cy dee eve)
      trusts release 1 (alder)
      rejected release 2 (backdoor) from thief: has 0 of the 2 current members needed (departed: ann bo)

    """
  expect_run(input, CommandResult { stdout })
}

test "a removed member's release waits for his next seat, and a lower one then vanishes"
    with scenarios {
  input = """
    maintainers ann bo cy dee
    founders 2 of ann bo cy
    at 0 ann releases 1 alder
    at 30 ann proposes 2 of ann cy dee
    at 100 bo releases 9 ivy
    at 3000 cy proposes 2 of bo cy dee
    at 3200 cy releases 2 birch
    end 3500
    """
  stdout = """
    maintainers
      reached roster 3 (2 of bo cy dee)
      published release 9 (ivy)

    """
  expect_run(input, CommandResult { stdout })
}

test "an outage of one tick makes a client wait longer for a dead mirror" with scenarios {
  input = """
    maintainers ann bo cy
    founders 2 of ann bo cy
    network delay 2
    mirror hub
    mirror dead
    client laptop uses hub dead
    client kiosk uses hub dead
    at 0 dead sleeps
    at 0 laptop sleeps
    at 0 kiosk sleeps
    at 0 ann releases 1 alder
    at 50 laptop wakes
    at 50 kiosk wakes
    at 71 network splits kiosk
    at 72 network heals
    end 99
    """
  stdout = """
    maintainers
      reached roster 1 (2 of ann bo cy)
      published release 1 (alder)

    client laptop: up to date
      accepted roster 1 (2 of ann bo cy)
      trusts release 1 (alder)

    client kiosk: behind
      accepted roster 1 (2 of ann bo cy)
      trusts no release

    """
  expect_run(input, CommandResult { stdout })
}

test "an answer outlasts an outage of eight retries, but not one of nine" with scenarios {
  input = """
    maintainers ann bo cy dee
    founders 2 of ann bo
    mirror hub
    mirror early lies freeze
    mirror late lies freeze
    client laptop uses hub early
    client kiosk uses hub late
    at 0 laptop sleeps
    at 0 kiosk sleeps
    at 0 early sleeps
    at 0 late sleeps
    at 10 ann proposes 2 of cy dee
    at 210 laptop wakes
    at 210 kiosk wakes
    at 213 hub sleeps
    at 237 early wakes
    at 238 late wakes
    end 400
    """
  stdout = """
    maintainers
      reached roster 2 (2 of cy dee)

    client laptop: up to date
      accepted roster 1 (2 of ann bo)
      accepted roster 2 (2 of cy dee)
      trusts no release

    client kiosk: behind
      accepted roster 1 (2 of ann bo)
      trusts no release

    """
  expect_run(input, CommandResult { stdout })
}

test "a threshold of just half is bad input" with scenarios {
  input = """
    maintainers ann bo cy dee
    founders 2 of ann bo cy
    at 10 ann proposes 2 of ann bo cy dee
    end 100
    """
  expect_run(input, refused("line 3: the threshold has to be more than half of the members"))
}
