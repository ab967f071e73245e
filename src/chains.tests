import ./fixtures { founders, handover, roster, second, third, to_second, to_third }

fn verdict(signers: Str) -> Refusal? {
  refusal(founders, handover(founders, second, signers).value)
}

// cy is on both rosters, and counts once toward each.
test verdict {
  "ann bo dee eve" => none
  "ann cy dee"     => none
  "ann bo cy"      => :too_few_incoming(Tally { backers: 1, needed: 2 })
  "cy dee eve"     => :too_few_outgoing(Tally { backers: 1, needed: 2 })
  "cy cy cy cy"    => :too_few_outgoing(Tally { backers: 1, needed: 2 })
  "ann bo dee dee" => :too_few_incoming(Tally { backers: 1, needed: 2 })
  ""               => :too_few_outgoing(Tally { backers: 0, needed: 2 })
}

test "a chain grows one roster at a time, and never goes back" {
  var chain = Chain(founders.lineup)
  expect chain.extend(to_third()) fails :skips(2)
  expect chain.extend(handover(founders, third, "ann bo cy dee eve fay")) fails :skips(2)

  chain.extend(to_second())
  chain.extend(to_third())
  expect chain.extend(to_second()) fails :not_newer(3)
  expect chain.extend(to_third()) fails :not_newer(3)
  expect chain.latest() == third
  expect chain.after(2) == [to_third()] and chain.after(3).is_empty() and chain.after(9).is_empty()
}

test "endorsements can't be moved to another successor" {
  moved = Handover { ..to_second().value, roster: roster(2, "cy dee mallory") }
  expect refusal(founders, moved) == :too_few_outgoing(Tally { backers: 0, needed: 2 })
}

test "endorsements can't be moved to another predecessor" {
  expect refusal(roster(1, "bo cy mallory"), to_second().value)
    == :too_few_outgoing(Tally { backers: 0, needed: 2 })
}

test "extreme numbers are refused" {
  number = each(Int.min_value(), 0, Int.max_value())
  offer = handover(founders, roster(number, "ann bo cy"), "ann bo cy")
  expect refusal(founders, offer.value) == if number > 0 { :skips(2) } else { :not_newer(1) }
}
