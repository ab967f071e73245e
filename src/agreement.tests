import random
import ./fixtures { founders, names, roster, second }

type Voters = Map<Name, Voter>

// Delivers the campaign's current requests to those who are present, and brings back the replies.
fn Campaign.canvass(edit self, edit voters: Voters, present: Str) {
  for (name, request) in @requests().filter(each => names(present).has(each.0)) {
    _ = @receive(name, voters.get_or_insert(name, Voter()).answer(request))
  }
}

test "a proposal needs a threshold of both the sitting and the proposed members" {
  (present, is_decided) = each(("ann cy dee", true), ("ann bo cy", false), ("ann dee eve", false))
  var voters = Voters(), campaign = Campaign("ann", founders.lineup, second.lineup)
  for _ in 0..5 { campaign.canvass(edit voters, present) }
  expect campaign.decision() == if is_decided { second.lineup } else { none }
}

test "a later campaign finishes the proposal that already has votes" {
  var voters = Voters(), first = Campaign("ann", founders.lineup, second.lineup)
  first.canvass(edit voters, "ann cy dee")
  first.canvass(edit voters, "cy")

  var rival = Campaign("bo", founders.lineup, roster(2, "bo").lineup)
  for _ in 0..2 { rival.canvass(edit voters, "bo cy") }
  expect rival.decision() == second.lineup
}

test "a replacement goes ahead when all whom it needs have already promised" {
  var voters = Voters(), campaign = Campaign("ann", founders.lineup, second.lineup)
  campaign.canvass(edit voters, "ann bo cy")
  campaign.replace_proposal(roster(2, "ann bo").lineup)
  campaign.on_timer()
  for _ in 0..2 { campaign.canvass(edit voters, "ann bo cy") }
  expect campaign.decision() == roster(2, "ann bo").lineup
}

test "a promise only counts if the vote that it reports is from a lower ballot" {
  alone = roster(1, "bo").lineup
  earlier = Vote { ballot: Ballot { round: 1, proposer: each("ann", "bo", "cy") }, lineup: alone }
  var campaign = Campaign("bo", alone, alone)
  expect campaign.receive("bo", :promised(Ballot { round: 1, proposer: "bo" }, earlier))
    == (earlier.ballot.proposer == "ann")
}

type InFlight = request(campaign: Int, Name, Request) | reply(campaign: Int, Name, Reply)

fn expect_agreement(seed: Int) {
  var rng = random.new(seed), voters = Voters(), in_flight = List<InFlight>()
  var campaigns =
    names("ann bo cy").map(name => { Campaign(name, founders.lineup, roster(2, name).lineup) })

  // In the storm, timers outrun deliveries, so delays keep growing and rivals may never finish.
  // After it, a timer only fires once the backlog is gone, as in the simulator.
  for step in 0..40_000 {
    is_stormy = step < 20_000
    if campaigns.all(campaign => campaign.decision() is not none) { break }
    if in_flight.is_empty() or (is_stormy and rng.chance(0.3)) {
      at = rng.below(campaigns.size)
      campaigns[at].on_timer()
      for (name, request) in campaigns[at].requests() {
        in_flight.push(:request(at, name, request))
      }

      continue
    }

    next = in_flight.swap_remove(rng.below(in_flight.size))
    if rng.chance(0.2) { continue }
    if rng.chance(0.2) { in_flight.push(next) }
    match next {
      :request(at, name, request) => {
        in_flight.push(:reply(at, name, voters.get_or_insert(name, Voter()).answer(request)))
      }
      :reply(at, name, reply) => _ = campaigns[at].receive(name, reply)
    }
  }

  expect campaigns[0].decision() is not none
  expect campaigns.all(campaign => campaign.decision() == campaigns[0].decision())
}

test "rival campaigns decide the same, however messages are lost, repeated or late" (seed: u32) {
  expect_agreement(seed)
}

test "rivals who outbid each other all through the storm finish after it" {
  expect_agreement(2114227708)
}
