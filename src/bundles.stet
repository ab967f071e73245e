// What nodes hand each other to catch up. Nothing in a bundle is believed until it's checked.
import ./chains { Handover }
import ./endorsements { Endorsement, Release, Statement, Tally, approves, tally }
import ./rosters { Roster }

pub data SignedRelease {
  release: Release,
  endorsements: List<Endorsement>,
  roster_number: Int,  // of the roster that it's under
  date: Size,
}

// The handovers that the receiver asked for, oldest first, and the sender's newest release.
pub data Bundle { handovers: List<Frozen<Handover>> = [], release: Frozen<SignedRelease>? = none }

pub fn SignedRelease.statement(self) -> Statement { :release(@release, @roster_number, @date) }

pub spec fn SignedRelease.is_backed_by(self, roster: Roster) -> Bool {
  approves(roster, :release(@release, @roster_number, @date), @endorsements)
}

pub fn SignedRelease.backing(self, roster: Roster) -> Tally {
  claim result.is_enough() == @is_backed_by(roster)

  tally(roster, @statement(), @endorsements)
}
