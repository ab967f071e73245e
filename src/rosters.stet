// Who the maintainers are, and how many of them it takes to decide something.

// Names a maintainer, a mirror or a client.
pub type Name = Text

// A group of maintainers, of whom `threshold` can speak for all.
pub type Lineup { pub readonly members: List<Name>, pub readonly threshold: Int }
  // Nobody holds two seats.
  claim @members.all_distinct(member => member)

  // The threshold is a majority, so any two groups that meet it overlap.
  claim @members.size < 2 * @threshold and @threshold <= @members.size

// The founders are roster 1, and each successor has the next number.
pub data Roster { number: Int, lineup: Lineup }

pub table LineupError | message: Str {
  repeated_member     | "a roster can't list a maintainer twice"
  threshold_too_low   | "the threshold has to be more than half of the members"
  threshold_too_high  | "the threshold can't be more than the number of members"
}

pub fn Lineup.new(threshold: Int, names: [Name]) -> Lineup {
  claim if succeeds {
    result.threshold == threshold and is_permutation(result.members, names)
  }

  // Sorting makes two lineups of the same people equal.
  var members = List<Name>()
  for name in names.sorted() {
    if members.has(name) { fail LineupError.repeated_member }
    members.push(name)
  }

  if threshold <= members.size / 2 { fail LineupError.threshold_too_low }
  if threshold > members.size { fail LineupError.threshold_too_high }
  Lineup { members, threshold }
}

Lineup is Shown {
  fn text(self) -> Text { "{@threshold} of {@members.join(" ")}" }
}

pub fn Roster.has(self, name: Name) -> Bool { @lineup.members.has(name) }

// Everyone who's in either lineup, once each.
pub fn Lineup.members_with(self, other: Lineup) -> List<Name> {
  @members + other.members.filter(member => not @members.has(member))
}
