import ./fixtures { alder, every_100, founders, names, second }

test "every kind of line is read, and events are put in order" {
  scenario = parse("""
    # A comment.
    maintainers ann bo cy
    maintainers dee eve  # Another.
    founders 2 of cy bo ann
    releases renew every 100 and last 250

    mirror fast
    mirror slow lags 40 lies skip pad
    client laptop uses slow fast
    network delay 3
    network loss 10%
    network repeats 5%
    at 9 laptop wakes
    at 0 laptop sleeps
    at 5 ann proposes 2 of cy dee eve
    at 5 bo releases 1 alder
    at 5 ann withdraws
    at 6 network splits ann fast
    at 7 network heals
    at 8 slow steals ann bo
    end 9
    """)

  expect scenario == Scenario {
    maintainers: names("ann bo cy dee eve"),
    founders: founders.lineup,
    schedule: every_100,
    mirrors: [
      MirrorSetup { name: "fast" },
      MirrorSetup { name: "slow", lag: 40, lies: [:skip, :pad] },
    ],
    clients: [ClientSetup { name: "laptop", mirrors: names("slow fast") }],
    conditions: Conditions { max_delay: 3, loss: 10, repeats: 5 },
    events: [
      Event { at: 0, action: :sleep("laptop") },
      Event { at: 5, action: :propose("ann", second.lineup) },
      Event { at: 5, action: :release("bo", alder) },
      Event { at: 5, action: :withdraw("ann") },
      Event { at: 6, action: :split(names("ann fast")) },
      Event { at: 7, action: :heal },
      Event { at: 8, action: :steal("slow", names("ann bo")) },
      Event { at: 9, action: :wake("laptop") },
    ],
    end: 9,
  }
}

fn complaint(lines: Str) -> Text {
  _ = parse("maintainers ann bo\nmirror hub\n{lines}") catch e { return e.message }
  "none"
}

test complaint {
  "founders 1 of ann\nend 0"                   => "none"
  "end 1"                                      => "there's no `founders` line"
  "founders 1 of ann"                          => "there's no `end` line"
  "founders 1 of ann\nend 1\nat 2 bo wakes"    => "the event at 2 is after the end, at 1"
  "founders 1 of ann\nfounders 1 of bo"        => "line 4: there's already a `founders` line"
  "end 1\nend 2"                               => "line 4: there's already an `end` line"
  "at 1 bo releases 1 a\nat 2 bo releases 1 b" => "line 4: version 1 is released twice"
}

fn line_complaint(line: Str) -> Text { complaint(line).trim_prefix("line 3: ") }

test line_complaint {
  "founders 1 of ann bo"  => "the threshold has to be more than half of the members"
  "founders 2 of ann ann" => "a roster can't list a maintainer twice"
  "founders ann"          => "expected a roster such as `2 of ann bo cy`"
  "founders 1 of zed"     => "zed hasn't been declared"
  "founders 1 of hub"     => "hub is a mirror, and not a maintainer"
  "mirror m lies"         => "expected `mirror NAME [lags TICKS] [lies LIE...]`"
  "mirror ann"            => "ann is already a maintainer"
  "mirror a\u{1b}b"       => "a name has a control character"
  "client pc uses"        => "can't understand `client pc uses`"
  "at 1 ann dances"       => "can't understand the event `ann dances`"
  "at 1 zed withdraws"    => "zed hasn't been declared"
  "network delay 0"       => "a delay is at least 1 tick"
  "network loss 101%"     => "expected a chance from 0% to 100%, but found `101%`"
  "end -1"                => "expected a whole number from 0 to 2^56, but found `-1`"
}

fn schedule_complaint(rest: Str) -> Text { line_complaint("releases renew every {rest}") }

test schedule_complaint {
  "1 and last 2\nfounders 1 of ann\nend 0" => "none"
  "0 and last 2"                           => "a period is at least 1 tick"
  "5 and last 5"                           => "a release has to last longer than the period"
  "5 and last 4"                           => "a release has to last longer than the period"
  "5 and last long"                        => "expected a whole number from 0 to 2^56, but found `long`"
  "5"                                      => "expected `releases renew every TICKS and last TICKS`"
  "5 and last 9 ticks"                     => "expected `releases renew every TICKS and last TICKS`"
}

test "a second schedule is refused, even if it's the same" {
  expect complaint("releases renew every 1 and last 2\n".repeat(2))
    == "line 4: there's already a `releases` line"
}

test "an unknown lie is answered with the known ones" {
  expect line_complaint("mirror m lies skip fib")
    == "`fib` isn't one of the lies: freeze rewind skip tamper pad strip usurp backdoor redate"
}
