// Short ways for tests to build rosters and endorsements. Names are separated by spaces.
import ./bundles { SignedRelease }
import ./chains { Handover }
import ./endorsements { Endorsement, Release, SigningKey, Statement }
import ./rosters { Lineup, Name, Roster }
import ./schedules { Renewal, Schedule }

pub fn names(text: Str) -> List<Name> { text.words().map(word => "{word}") }

// A roster whose threshold is the smallest majority.
pub fn roster(number: Int, members: Str) -> Roster {
  lineup = Lineup(names(members).size / 2 + 1, names(members)) catch _ { panic("a bad lineup") }
  Roster { number, lineup }
}

pub fn signed(statement: Statement, signers: Str) -> List<Endorsement> {
  names(signers).map(name => SigningKey.issue(name).sign(statement))
}

pub fn handover(outgoing: Roster, incoming: Roster, signers: Str) -> Frozen<Handover> {
  endorsements = signed(:succession(outgoing, incoming), signers)
  Frozen.of(Handover { roster: incoming, endorsements })
}

// Most tests share this history, in which every founder has left by the third roster.
pub const founders = roster(1, "ann bo cy")
pub const second = roster(2, "cy dee eve")
pub const third = roster(3, "dee eve fay")

pub fn to_second() -> Frozen<Handover> { handover(founders, second, "bo cy dee") }
pub fn to_third() -> Frozen<Handover> { handover(second, third, "dee eve") }

pub const every_100 = Schedule.expiring(Renewal { period: 100, lifetime: 250 })

pub const alder = Release { version: 1, name: "alder" }
pub const birch = Release { version: 2, name: "birch" }

pub fn signed_release(
  release: Release,
  roster_number: Int,
  signers: Str,
  date: Size = 0,
) -> Frozen<SignedRelease> {
  endorsements = signed(:release(release, roster_number, date), signers)
  Frozen.of(SignedRelease { release, endorsements, roster_number, date })
}
