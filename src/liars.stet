// The attacks of a dishonest mirror. It can rearrange what it has seen, and sign with keys it
// holds.
import random
import ./archives { Archive }
import ./bundles { Bundle, SignedRelease }
import ./chains { Handover }
import ./endorsements { Endorsement, Release, SigningKey, Statement }
import ./rosters { Lineup, Name, Roster }

pub type Lie =
  | freeze    // serves no handovers, and the oldest release that it has served
  | rewind    // offers the roster before the client's latest, and that oldest release
  | skip      // leaves out the next handover
  | tamper    // puts itself on the next roster, and keeps the real endorsements
  | pad       // replaces the next handover's endorsements with copies of an outgoing member's
  | strip     // removes the newcomers' endorsements from the next handover
  | usurp     // signs a handover to itself, and a release of its own
  | backdoor  // serves no handovers, and signs a release of its own
  | redate    // freezes, but puts the present date on that oldest release's endorsements

pub type Liar {
  lies: List<Lie>,
  rng: random.Rng,
  keys: List<SigningKey>,
  itself: Lineup,
  oldest_release: Frozen<SignedRelease>? = none,
}
  claim every method except [steal] { @key_owners() == (old self).key_owners() }

pub spec fn Liar.key_owners(self) -> [Name] { @keys.map(key => key.owner) }

// With no lies to choose from, it tells the truth.
pub fn Liar.new(take own_key: SigningKey, take lies: List<Lie>, take rng: random.Rng) -> Liar {
  itself = Lineup(1, [own_key.owner]) catch _ { panic("one of one is a majority") }
  Liar { lies, rng, keys: [own_key], itself }
}

pub fn Liar.steal(edit self, take key: SigningKey) { @keys.push(key) }

// Answers a client whose latest roster is number `after`, with a lie that's chosen at random.
pub fn Liar.answer(edit self, archive: Archive, after: Size, today: Size) -> Bundle {
  truth = archive.bundle(after)
  lie = @rng.choice(@lies) else return truth
  if @oldest_release is none { @oldest_release = truth.release }

  release = match lie {
    :freeze | :rewind => @oldest_release
    :redate =>
      @oldest_release.map(signed => Frozen.of(SignedRelease { ..signed.value, date: today }))
    :usurp | :backdoor => @own_release(archive, after, today)
    :skip | :tamper | :pad | :strip => truth.release
  }

  Bundle { handovers: @false_handovers(lie, archive, after), release }
}

fn Liar.false_handovers(self, lie: Lie, archive: Archive, after: Size) -> List<Frozen<Handover>> {
  // It has nothing to build on if the client is ahead of it.
  outgoing = archive.chain.steps.get(after - 1)?.roster else return []
  missing = archive.chain.after(after)
  match lie {
    :freeze | :redate | :backdoor => []
    :rewind => archive.chain.after(max(after - 2, 0))
    :skip => archive.chain.after(after + 1)
    :tamper => alter_first(missing, next => next.roster.lineup = @itself)
    :pad => alter_first(missing, next => {
      one = copy (next.endorsements.first_where(each => outgoing.has(each.signer))
        else panic("a verified handover has an outgoing member's endorsement"))
      next.endorsements = List.filled(next.endorsements.size, one)
    })
    :strip =>
      alter_first(missing, next => next.endorsements.retain(each => outgoing.has(each.signer)))
    :usurp => {
      roster = Roster { number: after + 1, lineup: @itself }
      [Frozen.of(Handover { roster, endorsements: @sign(:succession(outgoing, roster)) })]
    }
  }
}

fn alter_first(
  take handovers: List<Frozen<Handover>>,
  alter: fn(edit Handover),
) -> List<Frozen<Handover>> {
  if not handovers.is_empty() { handovers[0].edit_value(alter) }
  handovers
}

// Its version is one higher than the real one, to tempt the client, and it's under the client's
// latest roster.
fn Liar.own_release(
  self,
  archive: Archive,
  roster_number: Size,
  date: Size,
) -> Frozen<SignedRelease> {
  release = Release { version: (archive.release?.release.version else 0) + 1, name: "backdoor" }
  endorsements = @sign(:release(release, roster_number, date))
  Frozen.of(SignedRelease { release, endorsements, roster_number, date })
}

// Each key signs twice, in the hope of being counted twice.
fn Liar.sign(self, statement: Statement) -> List<Endorsement> {
  claim every made in result { @key_owners().has(made.signer) }

  @keys.flat_map(key => [key.sign(statement), key.sign(statement)])
}
