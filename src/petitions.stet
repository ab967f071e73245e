// Collects the endorsements of one statement.
import ./endorsements { Endorsement, Statement }
import ./rosters { Name }

pub type Petition {
  pub readonly statement: Statement,
  pub readonly awaited: List<Name>,
  pub readonly endorsements: List<Endorsement> = [],
}

pub fn Petition.new(take statement: Statement, take signers: List<Name>) -> Petition {
  Petition { statement, awaited: signers }
}

// Returns whether the petition was waiting for this endorsement.
pub fn Petition.add(edit self, endorsement: Endorsement) -> Bool {
  if endorsement.statement != @statement { return false }
  at = @awaited.find(endorsement.signer) else return false
  @awaited.remove(at)
  @endorsements.push(endorsement)
  true
}
