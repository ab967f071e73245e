// Short ways for tests to build rosters and endorsements. Names are separated by spaces.
import ./endorsements { Endorsement, SigningKey, Statement }
import ./rosters { Lineup, Name, Roster }

pub fn names(text: Str) -> List<Name> { text.words().map(word => "{word}") }

// A roster whose threshold is the smallest majority.
pub fn roster(number: Int, members: Str) -> Roster {
  lineup = Lineup(names(members).size / 2 + 1, names(members)) catch _ { panic("a bad lineup") }
  Roster { number, lineup }
}

pub fn signed(statement: Statement, signers: Str) -> List<Endorsement> {
  names(signers).map(name => SigningKey.issue(name).sign(statement))
}
