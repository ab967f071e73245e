// Which releases are published, and which are reported as waiting.
import server/scenarios { CommandResult }
import ../main { expect_run }

test "a release that's asked for after a removal stays unpublished" with scenarios {
  input = """
    maintainers ann bo cy dee eve fay
    founders 2 of ann bo cy
    mirror hub
    client laptop uses hub
    at 0 cy sleeps
    at 0 ann releases 1 alder
    at 60 ann proposes 2 of dee eve fay
    at 67 network splits ann hub laptop
    at 200 bo sleeps
    at 300 cy wakes
    at 300 cy releases 2 rogue
    at 400 bo wakes
    at 500 network heals
    end 1000
    """
  stdout = """
    maintainers
      reached roster 2 (2 of dee eve fay)
      published release 1 (alder)
      cy still asks for release 2 (rogue)

    client laptop: up to date
      accepted roster 1 (2 of ann bo cy)
      accepted roster 2 (2 of dee eve fay)
      trusts release 1 (alder)
      rejected release 1 (alder) from hub: has 0 of the 2 current members needed (departed: ann bo)

    """
  expect_run(input, CommandResult { stdout })
}

test "each maintainer's highest unpublished release is listed, in the order declared"
    with scenarios {
  input = """
    maintainers eve dee ann bo cy fay
    founders 2 of ann bo cy
    at 0 ann releases 5 elm
    at 60 bo releases 3 cedar
    at 60 dee releases 7 gum
    at 70 dee releases 6 fir
    at 80 eve releases 9 ivy
    at 90 fay proposes 1 of fay
    end 200
    """
  stdout = """
    maintainers
      reached roster 1 (2 of ann bo cy)
      published release 5 (elm)
      fay still proposes 1 of fay
      eve still asks for release 9 (ivy)
      dee still asks for release 7 (gum)

    """
  expect_run(input, CommandResult { stdout })
}

test "a release that waits is listed when nothing is published" with scenarios {
  input = """
    maintainers ann bo
    founders 2 of ann bo
    at 0 bo sleeps
    at 0 ann releases 0 acorn
    end 100
    """
  stdout = """
    maintainers
      reached roster 1 (2 of ann bo)
      ann still asks for release 0 (acorn)

    """
  expect_run(input, CommandResult { stdout })
}

test "a removed member's release waits for his next seat, and a lower one then vanishes"
    with scenarios {
  input = """
    maintainers ann bo cy dee
    founders 2 of ann bo cy
    at 0 ann releases 1 alder
    at 30 ann proposes 2 of ann cy dee
    at 100 bo releases 9 ivy
    at 3000 cy proposes 2 of bo cy dee
    at 3200 cy releases 2 birch
    end 3500
    """
  stdout = """
    maintainers
      reached roster 3 (2 of bo cy dee)
      published release 9 (ivy)

    """
  expect_run(input, CommandResult { stdout })
}
