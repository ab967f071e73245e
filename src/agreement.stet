// How a roster's members agree on its successor before anyone endorses it: one instance of Paxos.
//
// An endorsement can't be taken back, so rival proposals that each got a few would block the chain
// for ever. Votes can change until one proposal wins. Clients never see them or rely on them.
//
// Only a ballot's own campaign counts its votes. So a vote can be disregarded once every campaign
// that has asked for it has withdrawn without deciding.
part consensus

import ./rosters { Lineup, Name }

pub data Ballot { round: Int, proposer: Name }
pub Ballot is Ordered

pub data Vote {
  ballot: Ballot,
  lineup: Lineup,
  taken_from: List<Ballot> = [],  // the earlier ballots that passed this lineup down to it
}

// The proposer has withdrawn all of its ballots up to that round, which is 0 if there are none.
pub type Request = prepare(Ballot, withdrawn_round: Int) | accept(Vote)
pub type Reply = promised(Ballot, earlier: Vote?) | accepted(Ballot) | outbid(Ballot)

pub spec fn Request.withdraws(self, ballot: Ballot) -> Bool {
  self is :prepare(prepared, round)
    and ballot.proposer == prepared.proposer
    and ballot.round <= round
}

// The vote is in this ballot, or took its lineup from it.
spec fn Vote.stems_from(self, ballot: Ballot) -> Bool {
  @ballot == ballot or @taken_from.has(ballot)
}

pub type Voter {
  promised: Ballot? = none,
  vote: Vote? = none,
  withdrawn_rounds: Map<Name, Int> = Map(),  // by proposer
  votes: ProofOnly<List<Vote>> = proof_only([]),
}
  // It remembers the latest of all the votes that it has cast.
  claim every cast in @votes { is_no_later(cast, @vote) }
  claim if @vote is some(latest) {
    @votes.has(latest) and @promised is some(promised) and latest.ballot <= promised
  }

spec fn is_no_later(one: Vote?, other: Vote?) -> Bool {
  if one is some(a) { other is some(b) and a.ballot <= b.ballot }
}

pub spec fn Voter.has_cast(self, vote: Vote) -> Bool { @votes.has(vote) }

// What the reply says is true of this voter. A promise says that it takes no more votes in lower
// ballots, and that each one that it has cast there is no later than `earlier` or a lapsed one.
pub spec fn Voter.stands_by(self, reply: Reply) -> Bool {
  match reply {
    :promised(ballot, earlier) => {
      (@promised is some(promised) and ballot <= promised)
        and (if earlier is some(vote) { @has_cast(vote) })
        and every cast in @votes {
          if cast.ballot < ballot {
            is_no_later(cast, earlier) or any last in @votes {
              cast.ballot <= last.ballot and last.ballot < ballot and @has_lapsed(last)
            }
          }
        }
    }
    :accepted(ballot) => any cast in @votes { cast.ballot == ballot }
    :outbid(_) => true
  }
}

// It's just as it was, except that it may disregard more of this proposer's ballots.
pub spec fn Voter.only_noted_a_withdrawal(self, earlier: Voter, proposer: Name) -> Bool {
  @promised == earlier.promised
    and @vote == earlier.vote
    and @votes == earlier.votes
    and every other: Name {
      other == proposer or @withdrawn_rounds.get(other) == earlier.withdrawn_rounds.get(other)
    }
}

pub fn Voter.new() -> Voter { Voter {} }

pub fn Voter.answer(edit self, request: Request) -> Reply {
  // It tells the truth, and never goes back on its word.
  claim @stands_by(result)
  claim every reply: Reply {
    if (old self).stands_by(reply) { @stands_by(reply) }
  }

  // It only votes as it's asked to.
  claim every vote: Vote {
    if @has_cast(vote) { (old self).has_cast(vote) or request == :accept(vote) }
  }

  // It only disregards the ballots that it's told were withdrawn.
  claim every ballot: Ballot {
    if @disregards(ballot) { (old self).disregards(ballot) or request.withdraws(ballot) }
  }

  if request is :prepare(prepared, round) { @hear_of_withdrawal(prepared.proposer, round) }

  ballot = match request {
    :prepare(prepared, _) => prepared
    :accept(vote) => vote.ballot
  }

  if @promised is some(promised) and ballot < promised { return :outbid(promised) }
  @promised = ballot
  match request {
    :prepare(_, _) if @vote is some(vote) and vote.ballot < ballot and @has_lapsed(vote) =>
      :promised(ballot, none)
    :prepare(_, _) => :promised(ballot, @vote)
    :accept(vote) => {
      @vote = vote
      @votes = proof_only(@votes + [vote])
      :accepted(ballot)
    }
  }
}

// The proposer has withdrawn all of its ballots up to this round.
fn Voter.hear_of_withdrawal(edit self, proposer: Name, round: Int) {
  claim every reply: Reply {
    if (old self).stands_by(reply) { @stands_by(reply) }
  }

  if round > (@withdrawn_rounds.get(proposer) else 0) { @withdrawn_rounds[proposer] = round }
}

fn Voter.has_lapsed(self, vote: Vote) -> Bool {
  @disregards(vote.ballot) and vote.taken_from.all(ballot => @disregards(ballot))
}

pub fn Voter.disregards(self, ballot: Ballot) -> Bool {
  @withdrawn_rounds.get(ballot.proposer) is some(round) and ballot.round <= round
}

// A campaign waits this many more timers after each defeat, so that a rival has time to finish.
const timers_per_defeat = 4

// Promises only show who's there if they all came within this many timers, counting any that the
// proposer slept through. The allowance doubles each time that it's missed, so that a lossy network
// only delays a proposal.
const first_allowance = 2

type Phase =
  | preparing(latest_vote: Vote?)
  | accepting(Vote)
  | backing_off(timers_left: Int)
  | decided(Vote)

// A vote that a campaign has asked for, with who had promised, and the latest vote that they knew.
spec data Motion { vote: Vote, promisers: Set<Name>, latest: Vote? }

data Heard { voter: Name, reply: Reply }

// One member's attempt to get a successor chosen. The winner may be someone else's proposal.
pub type Campaign {
  sitting: Lineup,
  pub readonly proposal: Lineup?,  // none once it's withdrawn
  ballot: Ballot,
  phase: Phase = :preparing(none),
  answered: Set<Name> = Set(),
  moved_round: Int = 0,  // the latest in which it has asked for votes
  withdrawn_round: Int = 0,
  defeats: Int = 0,
  timers_preparing: Int = 0,
  allowance: Int = first_allowance,
  motions: ProofOnly<List<Motion>> = proof_only([]),
  heard: ProofOnly<List<Heard>> = proof_only([]),
}
  // It asks for one lineup in each ballot, and only in its own ballots.
  claim every motion in @motions {
    motion.vote.ballot.proposer == @ballot.proposer
      and motion.vote.ballot.round <= @ballot.round
      and if @phase is :preparing(_) | :backing_off(_) { motion.vote.ballot.round < @ballot.round }
  }

  claim every one in @motions {
    every other in @motions {
      if one.vote.ballot == other.vote.ballot { one.vote == other.vote }
    }
  }

  // It first has a threshold's promises, and takes up the latest vote that they report.
  claim every motion in @motions {
    @sitting.members.count(member => motion.promisers.has(member)) >= @sitting.threshold
      and sums_up(@heard, motion.vote.ballot, motion.promisers, motion.latest)
      and if motion.latest is some(latest) {
        latest.lineup == motion.vote.lineup
          and motion.vote.taken_from == latest.taken_from + [latest.ballot]
      }
  }

  // It only withdraws ballots that it has left behind, and then asks for no votes.
  claim @withdrawn_round < @ballot.round and @moved_round <= @ballot.round
  claim every motion in @motions { motion.vote.ballot.round <= @moved_round }
  claim if @phase is :accepting(_) { @proposal is not none }

  // It only goes on asking for a lineup that's still its proposal, or that already had a vote.
  claim if @phase is :accepting(vote) { @proposal == vote.lineup or not vote.taken_from.is_empty() }

  // A motion is for its pending proposal, unless that has to give way to an earlier vote.
  claim every method {
    every motion in @motions {
      (old @motions).has(motion)
        or (@proposal is some(lineup)
          and (motion.vote.lineup == lineup or motion.latest is not none))
    }
  }

  claim if @phase is :preparing(latest) { sums_up(@heard, @ballot, @answered, latest) }

  // It only decides on a motion that a threshold has accepted.
  claim if @phase is :accepting(vote) | :decided(vote) {
    vote.ballot == @ballot and any motion in @motions { motion.vote == vote }
  }

  claim if @phase is :accepting(_) {
    every voter in @answered { @heard.has(Heard { voter, reply: :accepted(@ballot) }) }
  }

  claim if @phase is :decided(_) {
    @sitting.members.count(voter => @heard.has(Heard { voter, reply: :accepted(@ballot) }))
      >= @sitting.threshold
  }

  claim every method { @continues(old self) }
  claim every method except [receive] { @heard == old @heard }

// Each of the promisers was heard to promise, and `latest` is the latest vote that was reported.
spec fn sums_up(heard: [Heard], ballot: Ballot, promisers: Set<Name>, latest: Vote?) -> Bool {
  (every voter in promisers {
    any each in heard {
      each.voter == voter and is_promise(each.reply, ballot, latest)
    }
  })
    and if latest is some(vote) {
      vote.ballot < ballot and any each in heard { each.reply == :promised(ballot, latest) }
    }
}

spec fn is_promise(reply: Reply, ballot: Ballot, latest: Vote?) -> Bool {
  reply is :promised(promised, earlier) and promised == ballot and is_no_later(earlier, latest)
}

pub spec fn Campaign.is_run_by(self, proposer: Name, sitting: Lineup) -> Bool {
  @ballot.proposer == proposer and @sitting == sitting
}

pub spec fn Campaign.has_moved(self, vote: Vote) -> Bool {
  any motion in @motions { motion.vote == vote }
}

pub spec fn Campaign.has_heard(self, voter: Name, reply: Reply) -> Bool {
  @heard.has(Heard { voter, reply })
}

// It hasn't decided in this ballot of its own, and never will.
pub spec fn Campaign.has_given_up(self, ballot: Ballot) -> Bool {
  ballot.proposer == @ballot.proposer and ballot.round < @ballot.round
}

pub spec fn Campaign.has_withdrawn_from(self, ballot: Ballot) -> Bool {
  ballot.proposer == @ballot.proposer and 1 <= ballot.round <= @withdrawn_round
}

// No other campaign has asked for this vote, and this one has withdrawn since it did.
pub spec fn Campaign.has_withdrawn(self, vote: Vote) -> Bool {
  every ballot: Ballot {
    if vote.stems_from(ballot) { @has_withdrawn_from(ballot) }
  }
}

// It has forgotten no motion, returns to no ballot, and a decision is final.
pub spec fn Campaign.continues(self, earlier: Campaign) -> Bool {
  @is_run_by(earlier.ballot.proposer, earlier.sitting)
    and (every motion in earlier.motions { @has_moved(motion.vote) })
    and earlier.ballot.round <= @ballot.round
    and if earlier.phase is :decided(_) { @phase == earlier.phase }
}

pub fn Campaign.new(proposer: Name, sitting: Lineup, proposal: Lineup) -> Campaign {
  Campaign { sitting, proposal, ballot: Ballot { round: 1, proposer } }
}

pub fn Campaign.replace_proposal(edit self, lineup: Lineup) {
  if @proposal is some(pending) and pending != lineup { @withdraw() }
  @proposal = lineup
  @allowance = first_allowance

  // Those who have promised may have left since.
  if @phase is :preparing(_) { @start_preparing() }
}

// The campaign stays, so that another proposal can't reuse a ballot. It gives up the present one.
pub fn Campaign.withdraw(edit self) {
  // Unless it has decided, this covers every vote that it has asked for.
  claim @phase is :decided(_)
    or every motion in @motions { motion.vote.ballot.round <= @withdrawn_round }

  @proposal = none
  if @phase is :decided(_) { return }

  @withdrawn_round = @moved_round
  @ballot.round += 1

  // It stops asking at once. This is no defeat, so it only waits for the next timer. It then
  // prepares the new ballot, and those requests tell the voters of the withdrawal.
  @phase = :backing_off(0)
}

// Other voters learn of a withdrawal from the next request. A rival may ask the proposer's own
// voter before that's sent, so it's told directly.
pub fn Campaign.tell_own_voter(self, edit voter: Voter) {
  voter.hear_of_withdrawal(@ballot.proposer, @withdrawn_round)
}

pub fn Campaign.decision(self) -> Lineup? {
  if @phase is :decided(vote) { vote.lineup } else { none }
}

// The current request, for each voter who hasn't answered it.
pub fn Campaign.requests(self) -> List<(Name, Request)> {
  claim every each in result {
    if each.1 is :accept(vote) { @has_moved(vote) and @proposal is not none }
  }

  claim every each in result {
    every ballot: Ballot {
      if each.1.withdraws(ballot) { @has_given_up(ballot) }
    }
  }

  match @phase {
    :preparing(_) => @ask(@audience(), :prepare(@ballot, @withdrawn_round))
    :accepting(vote) => @ask(@sitting.members, :accept(vote))
    :backing_off(_) | :decided(_) => []
  }
}

// With no proposal, it only prepares so as to tell those who may have voted that it has withdrawn.
fn Campaign.audience(self) -> List<Name> {
  if @proposal is some(lineup) { return @sitting.members_with(lineup) }
  if @withdrawn_round > 0 { @sitting.members } else { [] }
}

fn Campaign.ask(self, voters: [Name], request: Request) -> List<(Name, Request)> {
  voters.filter(voter => not @answered.has(voter)).map(voter => (voter, request))
}

pub fn Campaign.on_timer(edit self) {
  @age_promises()
  if @phase is :backing_off(left) {
    if left > 1 { @phase = :backing_off(left - 1) } else { @start_preparing() }
  }
}

// Counts a timer against the allowance. That's all that one does while the proposer sleeps.
pub fn Campaign.age_promises(edit self) {
  if @phase is :preparing(_) { @timers_preparing += 1 }
}

fn Campaign.start_preparing(edit self) {
  proved require @phase is :preparing(_) | :backing_off(_)

  @phase = :preparing(none)
  @answered.clear()
  @timers_preparing = 0
}

// Returns whether the reply made the campaign start a phase, or start preparing again.
pub fn Campaign.receive(edit self, voter: Name, reply: Reply) -> Bool {
  claim @heard == old @heard + [Heard { voter, reply }]

  @heard = proof_only(@heard + [Heard { voter, reply }])
  match reply {
    :promised(ballot, earlier) if ballot == @ballot => @count_promise(voter, earlier)
    :accepted(ballot) if ballot == @ballot => @count_vote(voter)
    :outbid(rival) if rival > @ballot and @phase is not :decided(_) => {
      @ballot.round = rival.round + 1
      @defeats += 1
      @phase = :backing_off(@defeats * timers_per_defeat)
      true
    }
    else => false
  }
}

fn Campaign.count_promise(edit self, voter: Name, earlier: Vote?) -> Bool {
  proved require @has_heard(voter, :promised(@ballot, earlier))

  :preparing(known) = @phase else return false

  // Only a vote from a lower ballot is an earlier one.
  if earlier is some(vote) and vote.ballot >= @ballot { return false }
  latest = later_vote(known, earlier)
  @phase = :preparing(latest)
  @answered.add(voter)
  if not @has_enough_promises(latest) { return false }

  // Stale promises don't show that the successors are still there, so everyone is asked again.
  if latest is none and @timers_preparing > @allowance {
    @allowance *= 2
    @start_preparing()
  } else {
    @start_accepting(latest)
  }

  true
}

// The choice is final, so successors who aren't there to take over mustn't be chosen. They needn't
// answer if there's an earlier vote, since the campaign then takes that up.
fn Campaign.has_enough_promises(self, latest: Vote?) -> Bool {
  @proposal is some(successors)
    and @has_heard_from(@sitting)
    and (latest is not none or @has_heard_from(successors))
}

fn Campaign.start_accepting(edit self, latest: Vote?) {
  proved require @phase == :preparing(latest) and @has_enough_promises(latest)

  // An earlier vote may already have won, so it comes before the campaign's own proposal.
  vote = if latest is some(earlier) {
    Vote { ..earlier, ballot: @ballot, taken_from: earlier.taken_from + [earlier.ballot] }
  } else {
    Vote { ballot: @ballot, lineup: @proposal else panic("only a proposal has enough promises") }
  }

  @motions = proof_only(@motions + [Motion { vote, promisers: @answered, latest }])
  @phase = :accepting(vote)
  @moved_round = @ballot.round
  @answered.clear()
}

fn later_vote(one: Vote?, other: Vote?) -> Vote? {
  if one is some(a) and other is some(b) and b.ballot > a.ballot { other } else { one else other }
}

fn Campaign.count_vote(edit self, voter: Name) -> Bool {
  proved require @has_heard(voter, :accepted(@ballot))

  :accepting(vote) = @phase else return false
  @answered.add(voter)
  if not @has_heard_from(@sitting) { return false }
  @phase = :decided(vote)
  true
}

fn Campaign.has_heard_from(self, lineup: Lineup) -> Bool {
  lineup.members.count(member => @answered.has(member)) >= lineup.threshold
}
