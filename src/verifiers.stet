// What a client believes, and how it judges the answers of its mirrors.
import ./bundles { Bundle, SignedRelease }
import ./chains { Chain, Handover, Refusal, refusal }
import ./endorsements { Release, Tally }
import ./rosters { Lineup, Name, Roster }

pub data Answer { mirror: Name, bundle: Bundle }

// Two successors to one roster that both pass the check, which shows that keys were stolen.
pub data Fork { one: Roster, other: Roster }

pub type ReleaseRefusal =
  | too_few_backers(Tally, departed: List<Name>)
  | not_newer(accepted: Int)
  | chain_is_forked

pub type Rejected = roster(Roster, Refusal) | release(Release, ReleaseRefusal)
pub data Rejection { mirror: Name, rejected: Rejected }

pub type Verifier {
  pub readonly chain: Chain,
  pub readonly fork: Fork? = none,

  // This is kept even after its backers have left, so that versions never go down.
  pub readonly accepted: Frozen<SignedRelease>? = none,
}

pub fn Verifier.new(take founders: Lineup) -> Verifier {
  claim result.knows_only(old founders)

  Verifier { chain: Chain(founders) }
}

pub spec fn Verifier.knows_only(self, founders: Lineup) -> Bool {
  @chain.starts_with(founders) and @chain.steps.size == 1 and @fork is none and @accepted is none
}

pub fn Verifier.trusted_release(self) -> Release? {
  // A threshold of the newest roster endorsed it.
  claim if result is some(release) {
    @accepted is some(signed) and signed.release == release and signed.is_backed_by(@chain.latest())
  }

  // So it never rests on departed maintainers alone.
  claim if result is some(release) and @accepted is some(signed) {
    any endorsement in signed.endorsements {
      endorsement.statement == :release(release)
        and @chain.latest().lineup.members.has(endorsement.signer)
    }
  }

  claim if @fork is not none { result is none }

  signed = try @accepted
  if @fork is none and signed.backing(@chain.latest()).is_enough() { signed.release } else { none }
}

// Nothing that was accepted has been replaced by something older, and a halt is for good.
pub spec fn Verifier.continues(self, earlier: Verifier) -> Bool {
  @chain.continues(earlier.chain)
    and (earlier.fork is none or self == earlier)
    and if earlier.accepted is some(before) {
      @accepted is some(now) and now.release.version >= before.release.version
    }
}

// Judges the answers to one question, which asked for the rosters after the latest. The whole chain
// comes first, so that a single honest answer exposes a release whose backers have since left.
pub fn Verifier.review(edit self, answers: [Answer]) -> List<Rejection> {
  claim @continues(old self)

  var rejections = @follow_chain(answers)
  offers = answers.filter_map(answer => (answer.mirror, try answer.bundle.release))
  for (mirror, signed) in reverse offers.sorted_by(offer => offer.1.release.version) {
    @accept_release(signed) catch reason {
      rejections.push(Rejection { mirror, rejected: :release(signed.release, reason) })
    }
  }

  rejections
}

// Walks along all the answers together, and drops each at its first bad step. Taking them one after
// another would let the first mirror decide a fork.
fn Verifier.follow_chain(edit self, answers: [Answer]) -> List<Rejection> {
  claim @continues(old self)

  var rejections = List<Rejection>(), credible = copy answers, step = 0
  while @fork is none {
    credible.retain(answer => {
      handover = answer.bundle.handovers.get(step) else return false
      reason = refusal(@chain.latest(), handover.value) else return true
      rejected = Rejected.roster(handover.roster, reason)
      rejections.push(Rejection { mirror: answer.mirror, rejected })
      false
    })

    if credible.is_empty() { break }
    @advance(credible.map(answer => answer.bundle.handovers[step]))
    step += 1
  }

  rejections
}

// Takes the next step if these valid handovers agree on it, and otherwise halts for good.
fn Verifier.advance(edit self, valid: [Frozen<Handover>]) {
  require valid.size > 0, @fork is none
  claim @continues(old self)

  next = valid[0]
  if valid.first_where(handover => handover.roster != next.roster) is some(rival) {
    @fork = Fork { one: next.roster, other: rival.roster }
  } else {
    @chain.extend(next) catch _ { panic("the handover was just checked") }
  }
}

fn Verifier.accept_release(edit self, signed: Frozen<SignedRelease>) {
  // The accepted release may come again, with the endorsements of a later roster.
  spec is_no_rollback = if old @accepted is some(held) {
    signed.release == held.release or signed.release.version > held.release.version
  }

  claim succeeds == (@fork is none and signed.is_backed_by(@chain.latest()) and is_no_rollback)
  claim self == if succeeds { Verifier { ..old self, accepted: signed } } else { old self }

  if @fork is not none { fail ReleaseRefusal.chain_is_forked }

  backing = signed.backing(@chain.latest())
  if not backing.is_enough() {
    fail ReleaseRefusal.too_few_backers(backing, departed_backers(@chain, signed.value))
  }

  if @accepted is some(held)
      and signed.release != held.release
      and signed.release.version <= held.release.version {
    fail ReleaseRefusal.not_newer(held.release.version)
  }

  @accepted = signed
}

fn departed_backers(chain: Chain, signed: SignedRelease) -> List<Name> {
  var departed = List<Name>()
  for endorsement in signed.endorsements {
    if endorsement.statement == :release(signed.release) and chain.has_lost(endorsement.signer) {
      departed.push_unique(endorsement.signer)
    }
  }

  departed.sorted()
}
