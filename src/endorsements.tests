import ./fixtures { alder, roster, signed }

fn release(version: Int, name: Str, roster_number: Int = 1, date: Size = 0) -> Statement {
  :release(Release { version, name }, roster_number, date)
}

fn backers(signers: Str) -> Int {
  tally(roster(1, "ann bo cy"), release(1, "alder"), signed(release(1, "alder"), signers)).backers
}

test backers {
  ""               => 0
  "ann"            => 1
  "cy ann"         => 2
  "ann ann ann"    => 1
  "ann dee eve"    => 1
  "bo cy bo ann x" => 3
}

test "an endorsement of anything else doesn't count" {
  founders = roster(1, "ann bo cy")
  other = each(
    release(2, "alder"),
    release(1, "birch"),
    release(1, "alder", 2),
    release(1, "alder", date: 100),
    :clearance(alder),
    :succession(founders, roster(2, "ann")),
  )
  expect tally(founders, release(1, "alder"), signed(other, "ann bo cy"))
    == Tally { backers: 0, needed: 2 }
}
