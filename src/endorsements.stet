// The simulator's stand-in for signatures, and how they're counted toward a threshold.
import ./rosters { Name, Roster }

pub data Release { version: Int, name: Text }

pub type Statement =
  // It names both rosters in full, so its endorsements are no use for any other step.
  | succession(outgoing: Roster, incoming: Roster)

  // The signer heard this release asked for before it endorsed a successor. Clients never see one.
  | clearance(Release)

  // It names the roster that it's under and its date, so its endorsements are no use for others.
  | release(Release, roster_number: Int, date: Size)

// Anyone can copy an endorsement, but nobody can alter one, and only a key can make one.
pub type Endorsement { pub readonly signer: Name, pub readonly statement: Statement }

pub unique type SigningKey { pub readonly owner: Name }

pub fn SigningKey.issue(take owner: Name) -> SigningKey { SigningKey { owner } }

pub fn SigningKey.sign(self, take statement: Statement) -> Endorsement {
  claim result.signer == @owner and result.statement == old statement

  Endorsement { signer: @owner, statement }
}

pub spec fn has_endorsed(name: Name, statement: Statement, endorsements: [Endorsement]) -> Bool {
  any endorsement in endorsements {
    endorsement.signer == name and endorsement.statement == statement
  }
}

// At least a threshold of the roster's members, who are all different, endorsed this statement.
pub spec fn approves(roster: Roster, statement: Statement, endorsements: [Endorsement]) -> Bool {
  backers = roster.lineup.members.count(member => has_endorsed(member, statement, endorsements))
  backers >= roster.lineup.threshold
}

pub data Tally { backers: Int, needed: Int }

pub fn Tally.is_enough(self) -> Bool { @backers >= @needed }

// This counts members and not endorsements, so repeats and outsiders add nothing.
pub fn tally(roster: Roster, statement: Statement, endorsements: [Endorsement]) -> Tally {
  claim result.is_enough() == approves(roster, statement, endorsements)

  backers = roster.lineup.members.count(member => {
    endorsements.any(each => each.signer == member and each.statement == statement)
  })

  Tally { backers, needed: roster.lineup.threshold }
}

// A group that's smaller than the threshold can't meet it, however many endorsements it makes.
pub proof fn too_few_never_approve(
  group: [Name],
  roster: Roster,
  statement: Statement,
  endorsements: [Endorsement],
) {
  require group.size < roster.lineup.threshold
  require every endorsement in endorsements { group.has(endorsement.signer) }
  claim not approves(roster, statement, endorsements)

  backers = roster.lineup.members.filter(member => has_endorsed(member, statement, endorsements))
  pigeonhole(backers, member => member, group)
}
