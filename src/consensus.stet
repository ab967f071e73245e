// Why the vote on a roster's successor can only go one way. This file is all proof.
part of agreement

// One maintainer's part in the vote, at any moment.
pub spec data Seat { name: Name, voter: Voter, campaign: Campaign? }

// These are the seats of one vote, in which nobody has heard anything that wasn't said. Messages
// may have been lost, repeated or reordered in any way.
pub spec fn is_one_vote(seats: [Seat], sitting: Lineup) -> Bool {
  (every one in seats {
    every other in seats {
      if one.name == other.name { identical(one, other) }
    }
  })
    and (every seat in seats {
      if seat.campaign is some(campaign) { campaign.is_run_by(seat.name, sitting) }
    })
    and (every seat in seats {
      every vote in seat.voter.votes { was_moved(seats, vote) }
    })
    and (every seat in seats {
      every ballot: Ballot {
        if seat.voter.disregards(ballot) { was_given_up(seats, ballot) }
      }
    })
    and every seat in seats {
      if seat.campaign is some(campaign) {
        every each in campaign.heard { was_said(seats, each.voter, each.reply) }
      }
    }
}

pub spec fn was_moved(seats: [Seat], vote: Vote) -> Bool {
  any seat in seats { seat.campaign is some(campaign) and campaign.has_moved(vote) }
}

pub spec fn was_given_up(seats: [Seat], ballot: Ballot) -> Bool {
  any seat in seats {
    seat.campaign is some(campaign) and campaign.has_given_up(ballot)
  }
}

pub spec fn was_said(seats: [Seat], voter: Name, reply: Reply) -> Bool {
  any seat in seats { seat.name == voter and seat.voter.stands_by(reply) }
}

pub spec fn was_decided(seats: [Seat], lineup: Lineup) -> Bool {
  any seat in seats {
    seat.campaign is some(campaign) and campaign.decision() == lineup
  }
}

pub proof fn all_decisions_agree(seats: [Seat], sitting: Lineup, one: Lineup, other: Lineup) {
  require is_one_vote(seats, sitting), was_decided(seats, one), was_decided(seats, other)
  claim one == other

  prove every a in seats {
    every b in seats {
      if a.campaign is some(first)
          and b.campaign is some(second)
          and first.decision() == one
          and second.decision() == other {
        one == other
      }
    }
  } by {
    if a.campaign is some(first)
        and b.campaign is some(second)
        and first.phase is :decided(first_vote)
        and second.phase is :decided(second_vote) {
      a_decision_has_won(seats, sitting, a, first, first_vote)
      a_decision_has_won(seats, sitting, b, second, second_vote)
      if first_vote.ballot <= second_vote.ballot {
        a_winner_stays(seats, sitting, first_vote, second_vote)
      } else {
        a_winner_stays(seats, sitting, second_vote, first_vote)
      }
    }
  }
}

spec fn has_won(seats: [Seat], sitting: Lineup, vote: Vote) -> Bool {
  was_moved(seats, vote)
    and not was_given_up(seats, vote.ballot)
    and sitting.members.count(member => was_said(seats, member, :accepted(vote.ballot)))
      >= sitting.threshold
}

proof fn a_decision_has_won(
  seats: [Seat],
  sitting: Lineup,
  seat: Seat,
  campaign: Campaign,
  vote: Vote,
) {
  require is_one_vote(seats, sitting),
    any each in seats { identical(each, seat) },
    identical(seat.campaign, campaign)
  require campaign.phase == :decided(vote)
  claim has_won(seats, sitting, vote)
}

spec fn all_motions(seats: [Seat]) -> [Motion] {
  seats.flat_map(seat => if seat.campaign is some(campaign) { campaign.motions } else { [] })
}

// Once a lineup has won a ballot, every later ballot is for that lineup, and stems from that
// ballot. So it never lapses.
proof fn a_winner_stays(seats: [Seat], sitting: Lineup, winner: Vote, later: Vote) {
  require is_one_vote(seats, sitting), has_won(seats, sitting, winner), was_moved(seats, later)
  require winner.ballot <= later.ballot
  decreases all_motions(seats).count(motion => motion.vote.ballot < later.ballot)
  claim later.lineup == winner.lineup and later.stems_from(winner.ballot)

  if winner.ballot < later.ballot
      and seats.first_where(each => each.campaign is some(candidate) and candidate.has_moved(later))
        is some(seat)
      and seat.campaign is some(campaign)
      and campaign.motions.first_where(each => each.vote == later) is some(motion) {
    // No vote in between has lapsed, by induction.
    prove every each in seats {
      every cast in each.voter.votes {
        if winner.ballot <= cast.ballot and cast.ballot < later.ballot {
          not each.voter.has_lapsed(cast)
        }
      }
    } by {
      prove any moved in all_motions(seats) { moved.vote == cast }
      a_winner_stays(seats, sitting, winner, cast)
    }

    // Someone who voted for the winner also promised the later ballot, and so reported a vote.
    counts_overlap(
      sitting.members,
      member => was_said(seats, member, :accepted(winner.ballot)),
      member => motion.promisers.has(member),
    )
    prove every member in motion.promisers {
      if was_said(seats, member, :accepted(winner.ballot)) { is_no_later(winner, motion.latest) }
    } by {
      // The member's promise covers its vote for the winner.
      if campaign.heard.first_where(
        each => each.voter == member and is_promise(each.reply, later.ballot, motion.latest)
      ) is some(promise) {
        prove was_said(seats, member, promise.reply)
        prove if was_said(seats, member, :accepted(winner.ballot)) {
          promise.reply is :promised(_, earlier) and is_no_later(winner, earlier)
        }
      }
    }

    prove is_no_later(winner, motion.latest)

    // The later motion took up that vote, which is for the winner too, by induction.
    if motion.latest is some(between) {
      prove was_moved(seats, between) and between.ballot < later.ballot
      prove any each in all_motions(seats) { each.vote == between }
      a_winner_stays(seats, sitting, winner, between)
    }
  }
}
