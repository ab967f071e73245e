// What maintainers take each other's word for. Only proofs use this: the vote is safe as long as
// each fact that a maintainer believes is one that some maintainer can vouch for at first hand.
import ./agreement { Reply, Vote }
import ./bundles { Bundle }
import ./messages { Business, Message }
import ./rosters { Name, Roster }

pub type Fact =
  | moved(roster_number: Int, Vote)                  // a campaign has asked for this vote
  | replied(roster_number: Int, voter: Name, Reply)  // this voter stands by this reply
  | chosen(Roster)                                   // a campaign has decided on this roster

pub spec fn tells(sender: Name, message: Message, fact: Fact) -> Bool {
  match message {
    :business(number, business) => business_tells(sender, number, business, fact)
    :update(bundle) => bundle_tells(bundle, fact)
    :fetch(_) | :query(_, _) | :answer(_, _) => false
  }
}

pub spec fn business_tells(sender: Name, number: Int, business: Business, fact: Fact) -> Bool {
  match business {
    :request(request) => request is :accept(vote) and fact == :moved(number, vote)
    :reply(reply) => fact == :replied(number, sender, reply)
    :endorse(statement) => statement is :succession(_, incoming) and fact == :chosen(incoming)
    :endorsed(_, _) => false
  }
}

pub spec fn bundle_tells(bundle: Bundle, fact: Fact) -> Bool {
  fact is :chosen(roster)
    and roster.number > 1
    and any handover in bundle.handovers { handover.roster == roster }
}
