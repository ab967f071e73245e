// A maintainer's key, locked up with the record of which successors it has endorsed. Whatever the
// rest of the node does, it can't get two successors to one roster out of this module.
import ./endorsements { Endorsement, Release, SigningKey, Statement }
import ./rosters { Name, Roster }

// The two statements name different successors to one roster.
pub spec fn conflict(one: Statement, other: Statement) -> Bool {
  one is :succession(outgoing, incoming)
    and other is :succession(other_outgoing, other_incoming)
    and outgoing == other_outgoing
    and incoming != other_incoming
}

// It's unique, so that nobody can keep an earlier copy that has forgotten an endorsement.
pub unique type Signer {
  key: SigningKey,
  successors: Map<Int, Roster>,  // by the outgoing roster's number
  endorsed: ProofOnly<List<Statement>>,
}
  // A maintainer endorses only one successor to a roster.
  claim every one in @endorsed {
    every other in @endorsed { not conflict(one, other) }
  }

  claim every statement in @endorsed {
    if statement is :succession(outgoing, incoming) { @successors.get(outgoing.number) == incoming }
  }

  claim every method { @continues(old self) }

pub spec fn Signer.has_signed(self, statement: Statement) -> Bool { @endorsed.has(statement) }

// It has endorsed the release under this roster, with any date.
pub spec fn Signer.has_backed(self, release: Release, roster_number: Int) -> Bool {
  any statement in @endorsed {
    statement is :release(backed, under, _) and backed == release and under == roster_number
  }
}

// Under each roster, it has never endorsed a version after a higher one.
pub spec fn Signer.never_went_back(self) -> Bool {
  every at, statement in @endorsed {
    if statement is :release(release, number, _) {
      every earlier in @endorsed[..at] {
        if earlier is :release(other, under, _) and under == number {
          other.version <= release.version
        }
      }
    }
  }
}

pub spec fn Signer.is_bound_to(self, successor: Roster) -> Bool {
  any statement in @endorsed {
    statement is :succession(_, incoming) and incoming == successor
  }
}

pub spec fn Signer.has_endorsed_a_successor_to(self, roster_number: Int) -> Bool {
  any statement in @endorsed {
    statement is :succession(outgoing, _) and outgoing.number == roster_number
  }
}

// It has the same key as `earlier`, and has forgotten nothing.
pub spec fn Signer.continues(self, earlier: Signer) -> Bool {
  @key.owner == earlier.key.owner and every statement in earlier.endorsed { @has_signed(statement) }
}

pub fn Signer.new(take key: SigningKey) -> Signer {
  Signer { key, successors: Map(), endorsed: proof_only([]) }
}

pub fn Signer.name(self) -> read Name { @key.owner }

pub fn Signer.successor_to(self, roster_number: Int) -> read Roster? {
  @successors.get(roster_number)
}

// Returns none for a second successor. Asking for the same one again is fine, as replies get lost.
pub fn Signer.endorse(edit self, take statement: Statement) -> Endorsement? {
  claim if result is some(given) { @endorsed == old @endorsed + [given.statement] }
  claim if result is none { @endorsed == old @endorsed }
  claim if result is some(given) { given.signer == @name() and given.statement == old statement }

  // It only refuses a rival to the successor that it's bound to.
  claim (result is none)
    == (old statement is :succession(outgoing, incoming)
      and (old @successors).get(outgoing.number) is some(chosen)
      and chosen != incoming)

  if statement is :succession(outgoing, incoming) {
    if @successors.get_or_insert(outgoing.number, incoming) != incoming { return none }
  }

  @endorsed = proof_only(@endorsed + [statement])
  @key.sign(statement)
}
