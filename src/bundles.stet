// What nodes hand each other to catch up. Nothing in a bundle is believed until it's checked.
import ./chains { Handover }
import ./endorsements { Endorsement, Release, Tally, approves, tally }
import ./rosters { Roster }

pub data SignedRelease {
  release: Release,
  endorsements: List<Endorsement>,

  // The number of the roster that's said to have endorsed it. Clients ignore this.
  roster_number: Int,
}

// The handovers that the receiver asked for, oldest first, and the sender's newest release.
pub data Bundle { handovers: List<Frozen<Handover>> = [], release: Frozen<SignedRelease>? = none }

pub spec fn SignedRelease.is_backed_by(self, roster: Roster) -> Bool {
  approves(roster, :release(@release), @endorsements)
}

pub fn SignedRelease.backing(self, roster: Roster) -> Tally {
  claim result.is_enough() == @is_backed_by(roster)

  tally(roster, :release(@release), @endorsements)
}
