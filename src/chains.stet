// The chain of rosters, and the check that every node makes before it adds a step.
import ./endorsements { Endorsement, Release, Statement, Tally, approves, has_endorsed, tally }
import ./rosters { Lineup, Name, Roster }

// A roster, with what's offered as evidence that it took over. Anyone can make one up.
pub data Handover {
  roster: Roster,
  endorsements: List<Endorsement>,

  // The newest release that earlier rosters may have published, which this one has to publish in
  // turn. Nobody signs this, so it's only believed when one maintainer has it from another.
  owed: Release? = none,

  // The tick on which its collector had enough endorsements. Nobody signs this either.
  completed_at: Size = 0,
}

pub type Refusal =
  | not_newer(latest: Int)
  | skips(missing: Int)
  | too_few_outgoing(Tally)
  | too_few_incoming(Tally)

pub spec fn follows(outgoing: Roster, handover: Handover) -> Bool {
  statement = Statement.succession(outgoing, handover.roster)
  handover.roster.number == outgoing.number + 1
    and approves(outgoing, statement, handover.endorsements)
    and approves(handover.roster, statement, handover.endorsements)
}

// Says why the handover can't come straight after `outgoing`, or returns none if it can.
pub fn refusal(outgoing: Roster, handover: Handover) -> Refusal? {
  claim (result is none) == follows(outgoing, handover)

  incoming = handover.roster
  if incoming.number <= outgoing.number { return :not_newer(outgoing.number) }
  if incoming.number > outgoing.number + 1 { return :skips(outgoing.number + 1) }

  statement = Statement.succession(outgoing, incoming)
  of_outgoing = tally(outgoing, statement, handover.endorsements)
  if not of_outgoing.is_enough() { return :too_few_outgoing(of_outgoing) }

  of_incoming = tally(incoming, statement, handover.endorsements)
  if not of_incoming.is_enough() { return :too_few_incoming(of_incoming) }
  none
}

// Every roster that a node has verified. The first step is the founders, whom every node is
// installed with, so it has no endorsements. Steps are frozen so that nodes can share them.
pub type Chain { pub readonly steps: List<Frozen<Handover>> }
  claim @steps.size > 0

  // No roster is skipped or repeated.
  claim every at in 0..@steps.size { @steps[at].roster.number == at + 1 }

  // Enough of both the old and the new members endorsed each handover.
  claim every at in 1..@steps.size { follows(@steps[at - 1].roster, @steps[at].value) }

pub fn Chain.new(take founders: Lineup) -> Chain {
  claim result.steps.size == 1 and result.starts_with(old founders)

  first = Handover { roster: Roster { number: 1, lineup: founders }, endorsements: [] }
  Chain { steps: [Frozen.of(first)] }
}

pub fn Chain.latest(self) -> read Roster {
  claim any step in @steps { step.roster == result }
  claim every step in @steps { step.roster.number <= result.number }

  @steps[@steps.size - 1].roster
}

pub fn Chain.has_roster(self, number: Int) -> Bool { 1 <= number <= @steps.size }

// Whether this maintainer was on an earlier roster, and isn't on the latest.
pub fn Chain.has_lost(self, name: Name) -> Bool {
  not @latest().has(name) and @steps.any(step => step.roster.has(name))
}

// What a node whose latest roster has this number is missing.
pub fn Chain.after(self, number: Size) -> [Frozen<Handover>] {
  if number < @steps.size { @steps[number..] } else { [] }
}

pub spec fn Chain.starts_with(self, founders: Lineup) -> Bool {
  @steps[0].roster.lineup == founders
}

// Every step of `earlier` is still there, in its place.
pub spec fn Chain.continues(self, earlier: Chain) -> Bool {
  earlier.steps.size <= @steps.size and @steps[..earlier.steps.size] == earlier.steps
}

pub fn Chain.extend(edit self, take handover: Frozen<Handover>) {
  claim succeeds == follows((old self).latest(), (old handover).value)
  claim @steps == if succeeds { old @steps + [old handover] } else { old @steps }

  if refusal(@latest(), handover.value) is some(reason) { fail reason }
  @steps.push(handover)
}

// A roster can only have two successors if one of its own members endorsed both.
pub proof fn a_fork_needs_a_double_endorsement(outgoing: Roster, one: Handover, other: Handover) {
  require follows(outgoing, one), follows(outgoing, other)
  claim any member in outgoing.lineup.members {
    has_endorsed(member, :succession(outgoing, one.roster), one.endorsements)
      and has_endorsed(member, :succession(outgoing, other.roster), other.endorsements)
  }

  // Each successor has a majority of the same roster, and two majorities overlap.
  counts_overlap(
    outgoing.lineup.members,
    member => has_endorsed(member, :succession(outgoing, one.roster), one.endorsements),
    member => has_endorsed(member, :succession(outgoing, other.roster), other.endorsements),
  )
}
