// Why the maintainers of a run agree on every roster. This file is all proof.
import ./agreement {
  Ballot, Reply, Seat, Vote, all_decisions_agree, is_one_vote, was_decided, was_given_up, was_moved,
  was_said,
}
import ./facts { Fact, tells }
import ./maintainers { Maintainer }
import ./messages { Message }
import ./rosters { Lineup, Name, Roster }

pub type Team = Map<Name, Maintainer>

// Of all the rosters that any maintainer has decided on, endorsed or added to its chain, no two
// have the same number. So the endorsements of a roster's successor are never split.
pub spec fn is_unanimous(team: Team) -> Bool {
  every one: Roster {
    every other: Roster {
      if is_backed(team, one) and is_backed(team, other) and one.number == other.number {
        one == other
      }
    }
  }
}

pub spec fn is_backed(team: Team, roster: Roster) -> Bool {
  any _, maintainer in team { maintainer.believes(:chosen(roster)) }
}

pub spec fn is_vouched_for(team: Team, fact: Fact) -> Bool {
  any _, maintainer in team { maintainer.vouches_for(fact) }
}

pub spec fn is_true(team: Team, sender: Name, message: Message) -> Bool {
  every fact: Fact {
    if tells(sender, message, fact) { is_vouched_for(team, fact) }
  }
}

pub spec fn are_well_informed(team: Team) -> Bool {
  every _, maintainer in team {
    every fact: Fact {
      if maintainer.relies_on(fact) { is_vouched_for(team, fact) }
    }
  }
}

pub spec fn is_sound(team: Team, founders: Lineup) -> Bool {
  are_well_informed(team) and every name, maintainer in team {
    maintainer.signer.name() == name and maintainer.archive.chain.starts_with(founders)
  }
}

pub proof fn a_sound_team_is_unanimous(team: Team, founders: Lineup) {
  require is_sound(team, founders)
  claim is_unanimous(team)

  prove every one: Roster {
    every other: Roster {
      if is_backed(team, one) and is_backed(team, other) and one.number == other.number {
        one == other
      }
    }
  } by {
    one_roster_is_chosen(team, founders, one, other)
  }
}

// Both campaigns ran under the same roster, by induction, and so took part in the same vote.
proof fn one_roster_is_chosen(team: Team, founders: Lineup, one: Roster, other: Roster) {
  require is_sound(team, founders), one.number == other.number
  require is_vouched_for(team, :chosen(one)), is_vouched_for(team, :chosen(other))
  decreases one.number
  claim one == other

  number = one.number - 1
  if team.entry_list().first_where(entry => entry.value.vouches_for(:chosen(one))) is some(found) {
    proposer = found.value
    sitting = proposer.archive.chain.steps[number - 1].roster
    prove every _, maintainer in team {
      if 1 < number <= maintainer.archive.chain.steps.size {
        maintainer.archive.chain.steps[number - 1].roster == sitting
      }
    } by {
      theirs = maintainer.archive.chain.steps[number - 1].roster
      prove maintainer.relies_on(:chosen(theirs)) and proposer.relies_on(:chosen(sitting))
      one_roster_is_chosen(team, founders, theirs, sitting)
    }

    they_hold_one_vote(team, founders, sitting)
    all_decisions_agree(seats(team, number), sitting.lineup, one.lineup, other.lineup)
  }
}

spec fn seats(team: Team, number: Int) -> [Seat] {
  team.entry_list().map(entry => entry.value.seat(number))
}

proof fn a_fact_has_a_seat(team: Team, fact: Fact) {
  require is_vouched_for(team, fact)
  claim match fact {
    :moved(number, vote) => was_moved(seats(team, number), vote)
    :replied(number, voter, reply) => was_said(seats(team, number), voter, reply)
    :given_up(number, ballot) => was_given_up(seats(team, number), ballot)
    :chosen(roster) => was_decided(seats(team, roster.number - 1), roster.lineup)
    :signed_off(_, _, _) | :ceiling(_, _) | :cleared(_) => true
  }
}

proof fn they_hold_one_vote(team: Team, founders: Lineup, sitting: Roster) {
  require is_sound(team, founders), sitting.number >= 1
  require every _, maintainer in team {
    if maintainer.archive.chain.steps.get(sitting.number - 1) is some(step) {
      step.roster == sitting
    }
  }

  claim is_one_vote(seats(team, sitting.number), sitting.lineup)

  number = sitting.number
  prove every _, maintainer in team {
    if maintainer.seat(number).campaign is some(campaign) {
      campaign.is_run_by(maintainer.signer.name(), sitting.lineup)
    }
  }

  prove every _, maintainer in team {
    every vote: Vote {
      if maintainer.seat(number).voter.has_cast(vote) { was_moved(seats(team, number), vote) }
    }
  } by {
    a_fact_has_a_seat(team, :moved(number, vote))
  }

  prove every _, maintainer in team {
    every ballot: Ballot {
      if maintainer.seat(number).voter.disregards(ballot) {
        was_given_up(seats(team, number), ballot)
      }
    }
  } by {
    a_fact_has_a_seat(team, :given_up(number, ballot))
  }

  prove every _, maintainer in team {
    every voter: Name {
      every reply: Reply {
        if maintainer.seat(number).campaign is some(campaign) and campaign.has_heard(voter, reply) {
          was_said(seats(team, number), voter, reply)
        }
      }
    }
  } by {
    a_fact_has_a_seat(team, :replied(number, voter, reply))
  }
}
