// What maintainers take each other's word for. Only proofs use this: votes and releases are safe as
// long as each fact that a maintainer believes is one that some maintainer can vouch for at first
// hand.
import ./agreement { Ballot, Reply, Vote }
import ./bundles { Bundle }
import ./endorsements { Release }
import ./messages { Business, Message }
import ./rosters { Name, Roster }

pub type Fact =
  | moved(roster_number: Int, Vote)                  // a campaign has asked for this vote
  | replied(roster_number: Int, voter: Name, Reply)  // this voter stands by this reply
  | given_up(roster_number: Int, Ballot)             // a campaign will never decide in this ballot
  | chosen(Roster)                                   // a campaign has decided on this roster

  // This member has endorsed the roster's successor, and no higher version under the roster.
  | signed_off(roster_number: Int, member: Name, version: Int)

  // The handover to this roster was collected from members who had signed off at this version.
  | ceiling(roster_number: Int, version: Int)

  // A threshold of some roster has cleared this release.
  | cleared(Release)

pub spec fn is_at_most(release: Release?, version: Int) -> Bool {
  if release is some(held) { held.version <= version }
}

pub spec fn tells(sender: Name, message: Message, fact: Fact) -> Bool {
  match message {
    :business(number, business) => business_tells(sender, number, business, fact)
    :update(bundle) => bundle_tells(bundle, fact)
    :fetch(_) | :query(_, _) | :answer(_, _) => false
  }
}

pub spec fn business_tells(sender: Name, number: Int, business: Business, fact: Fact) -> Bool {
  match business {
    :request(request) => {
      (request is :accept(vote) and fact == :moved(number, vote))
        or (fact is :given_up(under, ballot) and under == number and request.withdraws(ballot))
    }
    :reply(reply) => fact == :replied(number, sender, reply)
    :endorse(:succession(_, incoming)) => fact == :chosen(incoming)
    :endorse(:clearance(_)) => false
    :endorse(:release(release, _, _)) =>
      fact == :cleared(release) or sets_ceiling(number, release, fact)
    :endorsed(given, owed) => {
      is_clearing(owed, fact)
        or (given.statement is :succession(_, _)
          and fact is :signed_off(under, member, version)
          and under == number
          and member == given.signer
          and is_at_most(owed, version))
    }
  }
}

pub spec fn bundle_tells(bundle: Bundle, fact: Fact) -> Bool {
  is_clearing(bundle.release?.release, fact) or any handover in bundle.handovers {
    (handover.roster.number > 1 and fact == :chosen(handover.roster))
      or sets_ceiling(handover.roster.number, handover.owed, fact)
      or is_clearing(handover.owed, fact)
  }
}

// To pass a release on is to say that it was cleared.
spec fn is_clearing(passed_on: Release?, fact: Fact) -> Bool {
  fact is :cleared(release) and passed_on == release
}

// To start a roster from this release is to say that those before it published nothing higher.
spec fn sets_ceiling(roster_number: Int, release: Release?, fact: Fact) -> Bool {
  fact is :ceiling(number, version)
    and number == roster_number
    and number > 1
    and is_at_most(release, version)
}
