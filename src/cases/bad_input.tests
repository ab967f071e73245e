// Input that's refused, with exit code 2.
import server/scenarios { CommandResult, run_command, write_file }
import ../main { expect_run, with_tool }

fn refused(message: Str) -> CommandResult {
  CommandResult { exit_code: 2, stderr: "roster: {message}\n" }
}

test "bad input is explained" with scenarios {
  with_tool(() => {
    write_file("binary", [u8(255)])
    expect run_command("binary") == refused("the scenario isn't UTF-8")
    expect run_command("missing") == refused(`"missing": no such file or folder`)
    expect run_command("-", input: "\nat 1 x wakes") == refused("line 2: x hasn't been declared")
    expect run_command("- --seed many").exit_code == 2
  })
}

test "a threshold of just half is bad input" with scenarios {
  input = """
    maintainers ann bo cy dee
    founders 2 of ann bo cy
    at 10 ann proposes 2 of ann bo cy dee
    end 100
    """
  expect_run(input, refused("line 3: the threshold has to be more than half of the members"))
}

test "a lifetime that's no longer than the period is bad input" with scenarios {
  input = """
    maintainers ann bo cy dee eve fay
    founders 2 of ann bo cy
    releases renew every 100 and last 100
    end 200
    """
  expect_run(input, refused("line 3: a release has to last longer than the period"))
}

test "only a maintainer can withdraw" with scenarios {
  input = """
    maintainers ann bo cy dee eve fay
    founders 2 of ann bo cy
    mirror hub
    client laptop uses hub
    at 10 hub withdraws
    end 100
    """
  expect_run(input, refused("line 5: hub is a mirror, and not a maintainer"))
}

test "no word follows `withdraws`" with scenarios {
  input = """
    maintainers ann bo cy dee eve fay
    founders 2 of ann bo cy
    mirror hub
    client laptop uses hub
    at 10 ann proposes 2 of cy dee eve
    at 10 ann withdraws 2 of cy dee eve
    end 100
    """
  expect_run(input, refused("line 6: can't understand the event `ann withdraws 2 of cy dee eve`"))
}
