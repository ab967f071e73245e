// What a client believes, and how it judges the answers of its mirrors.
import ./bundles { Bundle, SignedRelease }
import ./chains { Chain, Handover, Refusal, follows, refusal }
import ./endorsements { Release, Tally }
import ./rosters { Lineup, Name, Roster }
import ./schedules { Schedule }

pub data Answer { mirror: Name, bundle: Bundle }

// Its handovers up to and including the one at `last` are a valid chain from `start`.
pub spec fn Answer.is_valid_through(self, start: Roster, last: Int) -> Bool {
  handovers = @bundle.handovers
  0 <= last < handovers.size
    and follows(start, handovers[0].value)
    and every at in 1..=last { follows(handovers[at - 1].roster, handovers[at].value) }
}

proof fn a_valid_chain_has_valid_beginnings(answer: Answer, start: Roster, last: Int, at: Int) {
  about answer.is_valid_through(start, last), answer.is_valid_through(start, at)
  claim if answer.is_valid_through(start, last) and 0 <= at <= last {
    answer.is_valid_through(start, at)
  }
}

// One of the answers has a valid handover between these rosters.
pub spec fn is_offered(answers: [Answer], outgoing: Roster, incoming: Roster) -> Bool {
  any answer in answers {
    any handover in answer.bundle.handovers {
      handover.roster == incoming and follows(outgoing, handover.value)
    }
  }
}

// Two successors to one roster that both pass the check, which shows that keys were stolen.
pub data Fork { one: Roster, other: Roster }

pub type ReleaseRefusal =
  | too_few_backers(Tally, departed: List<Name>)
  | needs_roster(number: Int)
  | expired
  | not_newer(accepted: Int)
  | chain_is_forked

pub type Rejected = roster(Roster, Refusal) | release(Release, ReleaseRefusal)
pub data Rejection { mirror: Name, rejected: Rejected }

// A release that a client has accepted.
pub data Held {
  signed: Frozen<SignedRelease>,  // the copy that it keeps

  // The roster that the release counts as under. Another copy may have named a later one than this.
  under: Int,
}

pub type Verifier {
  pub readonly schedule: Schedule,
  pub readonly chain: Chain,
  pub readonly fork: Fork? = none,

  // This is kept even once it's no longer trusted, so that no mirror can bring back an older one.
  pub readonly held: Held? = none,
}
  // What it holds is under a roster that it has verified. If that's the newest, they backed it.
  claim if @held is some(held) {
    1 <= held.signed.roster_number <= held.under <= @chain.steps.size
      and (held.under < @chain.steps.size or held.signed.is_backed_by(@chain.latest()))
  }

pub fn Verifier.new(take founders: Lineup, schedule: Schedule) -> Verifier {
  claim result.knows_only(old founders) and result.schedule == schedule

  Verifier { schedule, chain: Chain(founders) }
}

pub spec fn Verifier.knows_only(self, founders: Lineup) -> Bool {
  @chain.starts_with(founders) and @chain.steps.size == 1 and @fork is none and @held is none
}

pub fn Verifier.trusted_release(self, now: Size) -> Release? {
  // It's trusted for as long as it's backed and less than a lifetime old, and no longer.
  claim if @schedule is :expiring(renewal)
      and @held is some(held)
      and now >= held.signed.date + renewal.lifetime {
    result is none
  } else {
    result == @backed_release()
  }

  if @has_expired(now) { none } else { @backed_release() }
}

pub fn Verifier.has_expired(self, now: Size) -> Bool {
  @held is some(held) and @schedule.has_expired(held.signed.date, now)
}

// The release that it would trust if dates didn't matter.
pub fn Verifier.backed_release(self) -> Release? {
  // A threshold of the newest roster endorsed it.
  claim if result is some(release) {
    @held is some(held)
      and held.signed.release == release
      and held.signed.is_backed_by(@chain.latest())
  }

  // So it never rests on departed maintainers alone.
  claim if result is some(release) and @held is some(held) {
    any endorsement in held.signed.endorsements {
      endorsement.statement == :release(release, held.signed.roster_number, held.signed.date)
        and @chain.latest().lineup.members.has(endorsement.signer)
    }
  }

  claim if @fork is not none { result is none }

  // There's no other reason to withhold trust.
  claim if @fork is none and @held is some(held) and held.signed.is_backed_by(@chain.latest()) {
    result == held.signed.release
  }

  signed = try @held?.signed
  if @fork is none and signed.backing(@chain.latest()).is_enough() { signed.release } else { none }
}

// No roster has been replaced, it still holds a release if it did, and a halt is for good.
pub spec fn Verifier.continues(self, earlier: Verifier) -> Bool {
  @chain.continues(earlier.chain)
    and @schedule == earlier.schedule
    and (earlier.fork is none or self == earlier)
    and (earlier.held is none or @held is not none)
}

// How a verifier stands to its `earlier` self once it has reviewed these answers.
pub spec fn Verifier.has_judged(self, earlier: Verifier, answers: [Answer], now: Size) -> Bool {
  @continues(earlier)
    and @only_halted_at_a_fork(earlier, answers)
    and @took_every_valid_step(earlier, answers)
    and @took_the_best_release(earlier, answers, now)
    and @took_any_renewal(answers, now)
    and @took_no_stale_release(earlier, now)
    and @kept_the_latest_date(earlier, answers, now)
    and @only_fell_for_a_later_roster(earlier, answers, now)
}

// If it has newly halted, the answers held two different valid successors to its latest roster.
pub spec fn Verifier.only_halted_at_a_fork(self, earlier: Verifier, answers: [Answer]) -> Bool {
  if earlier.fork is none and @fork is some(fork) {
    fork.one != fork.other
      and is_offered(answers, @chain.latest(), fork.one)
      and is_offered(answers, @chain.latest(), fork.other)
  }
}

// Unless it has halted, it has followed each answer as far as that's valid, whatever the others
// say. So two valid chains that differ always halt it.
pub spec fn Verifier.took_every_valid_step(self, earlier: Verifier, answers: [Answer]) -> Bool {
  every answer in answers {
    every at, handover in answer.bundle.handovers {
      if @fork is none and answer.is_valid_through(earlier.chain.latest(), at) {
        place = earlier.chain.steps.size + at
        place < @chain.steps.size and @chain.steps[place].roster == handover.roster
      }
    }
  }
}

// A threshold of its newest roster backs the offer, which is under a roster that it has verified,
// and hasn't expired.
pub spec fn Verifier.can_rely_on(self, offer: SignedRelease, now: Size) -> Bool {
  @fork is none
    and offer.is_backed_by(@chain.latest())
    and 1 <= offer.roster_number <= @chain.steps.size
    and not @schedule.has_expired(offer.date, now)
}

// The offer is under a later roster than the accepted release, is that release, or is a higher one.
pub spec fn Verifier.is_no_rollback(self, offer: SignedRelease) -> Bool {
  if @held is some(held) {
    offer.roster_number > held.under
      or offer.release == held.signed.release
      or offer.release.version > held.signed.release.version
  }
}

// The offer is the accepted release, with an earlier date, and isn't under the newest roster.
pub spec fn Verifier.is_replay(self, offer: SignedRelease, newest_roster: Int) -> Bool {
  @held is some(held)
    and offer.release == held.signed.release
    and offer.date < held.signed.date
    and offer.roster_number < newest_roster
}

// Unless it has halted, it holds a release that's as new as any good one among the answers.
pub spec fn Verifier.took_the_best_release(
  self,
  earlier: Verifier,
  answers: [Answer],
  now: Size,
) -> Bool {
  every answer in answers {
    if answer.bundle.release is some(offer)
        and @can_rely_on(offer.value, now)
        and earlier.is_no_rollback(offer.value)
        and not earlier.is_replay(offer.value, @chain.steps.size) {
      @holds_as_new_as(offer.value)
    }
  }
}

// Whatever it held before, it holds a release that's as new as any unexpired one that its newest
// roster has endorsed under its own number. So nothing that the departed have signed can stand in
// the way.
pub spec fn Verifier.took_any_renewal(self, answers: [Answer], now: Size) -> Bool {
  every answer in answers {
    if @fork is none
        and answer.bundle.release is some(offer)
        and offer.roster_number == @chain.steps.size
        and offer.is_backed_by(@chain.latest())
        and not @schedule.has_expired(offer.date, now) {
      @holds_at_least(offer.release.version)
    }
  }
}

// A newly accepted release hasn't expired, and is backed by the roster that it has ended up at, not
// one that it passed.
pub spec fn Verifier.took_no_stale_release(self, earlier: Verifier, now: Size) -> Bool {
  @held?.signed == earlier.held?.signed
    or (@held is some(held) and @can_rely_on(held.signed.value, now))
}

// If the newest roster backs the copy that it had, and no different release could replace that, it
// still has a backed copy, dated as late as that one and any good offer. So no replay can shorten
// its trust.
pub spec fn Verifier.kept_the_latest_date(
  self,
  earlier: Verifier,
  answers: [Answer],
  now: Size,
) -> Bool {
  if earlier.held is some(before)
      and before.signed.is_backed_by(@chain.latest())
      and not @was_offered_a_replacement(earlier, answers, now) {
    @held is some(held)
      and held.signed.release == before.signed.release
      and held.signed.is_backed_by(@chain.latest())
      and held.signed.date >= before.signed.date
      and every answer in answers {
        if answer.bundle.release is some(offer)
            and offer.release == held.signed.release
            and @can_rely_on(offer.value, now) {
          held.signed.date >= offer.date
        }
      }
  }
}

spec fn Verifier.was_offered_a_replacement(
  self,
  earlier: Verifier,
  answers: [Answer],
  now: Size,
) -> Bool {
  any answer in answers {
    answer.bundle.release is some(offer)
      and offer.release != earlier.held?.signed.release
      and @can_rely_on(offer.value, now)
      and earlier.is_no_rollback(offer.value)
  }
}

// Its version only falls if a higher one that it held or was offered is under an earlier roster
// than the new one. That takes stolen keys, as no roster publishes below those before it.
pub spec fn Verifier.only_fell_for_a_later_roster(
  self,
  earlier: Verifier,
  answers: [Answer],
  now: Size,
) -> Bool {
  if earlier.held is some(before)
      and @held is some(held)
      and held.signed.release.version < before.signed.release.version {
    before.under < held.under or any answer in answers {
      answer.bundle.release is some(offer)
        and @can_rely_on(offer.value, now)
        and offer.roster_number < held.under
        and offer.release.version > held.signed.release.version
    }
  }
}

// It holds this version or a higher one, which its newest roster backs. That may have expired.
pub spec fn Verifier.holds_at_least(self, version: Int) -> Bool {
  @held is some(held)
    and held.signed.is_backed_by(@chain.latest())
    and held.signed.release.version >= version
}

// It holds a version that's at least as high, or else a release that's under a later roster. Its
// newest roster backs that, but it may have expired.
pub spec fn Verifier.holds_as_new_as(self, offer: SignedRelease) -> Bool {
  @held is some(held)
    and held.signed.is_backed_by(@chain.latest())
    and (held.signed.release.version >= offer.release.version or held.under > offer.roster_number)
}

// It has taken no other copy, though the release may now count as under a later roster.
spec fn Verifier.still_holds_the_copy_of(self, earlier: Verifier) -> Bool {
  @held?.signed == earlier.held?.signed
    and if @held is some(held) and earlier.held is some(before) { held.under >= before.under }
}

// Judges the answers to one question, which asked for the rosters after the latest. The whole chain
// comes first, so that a single honest answer exposes a release whose backers have since left.
pub fn Verifier.review(edit self, now: Size, answers: [Answer]) -> List<Rejection> {
  claim @has_judged(old self, answers, now)

  var rejections = @follow_chain(answers)
  offers = answers.filter_map(answer => (answer.mirror, try answer.bundle.release))
  by_version = offers.sorted_by(offer => offer.1.release.version)
  spec followed = self

  for _at, (mirror, signed) in reverse by_version {
    invariant @chain == followed.chain and @fork == followed.fork and @continues(followed)
    invariant self == followed
      or (@held is some(held) and held.signed.is_backed_by(@chain.latest()))
    invariant @took_no_stale_release(followed, now)
      and @only_fell_for_a_later_roster(followed, answers, now)

    // Once it has taken an offer, the rest are no higher, so only a later roster's can displace it.
    invariant @still_holds_the_copy_of(followed) or any (_, offer) in by_version[_at..] {
      @held?.signed == offer and @can_rely_on(offer.value, now)
    }

    invariant every (_, offer) in by_version[_at..] {
      if @can_rely_on(offer.value, now)
          and not followed.is_replay(offer.value, @chain.steps.size)
          and (followed.is_no_rollback(offer.value) or offer.roster_number == @chain.steps.size) {
        @holds_as_new_as(offer.value)
          and @held is some(held)
          and held.under >= offer.roster_number
          and held.signed.release.version >= by_version[_at].1.release.version
      }
    }

    invariant if followed.held is some(before)
        and before.signed.is_backed_by(@chain.latest())
        and not followed.was_offered_a_replacement(followed, answers, now) {
      @held is some(held)
        and held.signed.release == before.signed.release
        and held.under >= before.under
        and held.signed.date >= before.signed.date
        and every (_, offer) in by_version[_at..] {
          if offer.release == held.signed.release and @can_rely_on(offer.value, now) {
            held.signed.date >= offer.date
          }
        }
    }

    if @release_refusal(now, signed.value) is some(reason) {
      rejections.push(Rejection { mirror, rejected: :release(signed.release, reason) })
    } else {
      @hold(signed)
    }
  }

  rejections
}

// Walks along all the answers together, and drops each at its first bad step. Taking them one after
// another would let the first mirror decide a fork.
fn Verifier.follow_chain(edit self, answers: [Answer]) -> List<Rejection> {
  claim @continues(old self) and @held == old @held
  claim @only_halted_at_a_fork(old self, answers)
  claim @took_every_valid_step(old self, answers)

  var rejections = List<Rejection>(), credible = copy answers, step = 0
  while @fork is none {
    invariant step >= 0 and if @fork is none { @chain.steps.size == old @chain.steps.size + step }

    // No answer is dropped while it's valid, and each valid step so far is on the chain.
    invariant every answer in credible { answers.has(answer) }
    invariant every answer in answers {
      if answer.is_valid_through((old @chain).latest(), step) { credible.has(answer) }
    }

    invariant every answer in answers {
      every at, handover in answer.bundle.handovers {
        if @fork is none and at < step and answer.is_valid_through((old @chain).latest(), at) {
          @chain.steps[old @chain.steps.size + at].roster == handover.roster
        }
      }
    }

    // So a valid answer's next step starts from the client's latest roster.
    prove every answer in answers {
      if answer.is_valid_through((old @chain).latest(), step) {
        answer.goes_on(@chain.latest(), step)
      }
    }

    rejections.append(keep_valid(edit credible, @chain.latest(), step))
    if credible.is_empty() { break }
    @advance(credible.map(answer => answer.bundle.handovers[step]))
    step += 1
  }

  rejections
}

// Keeps the answers whose handover at `step` follows `latest`, and says why the others' don't.
fn keep_valid(edit answers: List<Answer>, latest: Roster, step: Int) -> List<Rejection> {
  claim every answer in answers { (old answers).has(answer) and answer.goes_on(latest, step) }
  claim every answer in old answers {
    if answer.goes_on(latest, step) { answers.has(answer) }
  }

  var rejections = List<Rejection>()
  answers.retain(answer => {
    handover = answer.bundle.handovers.get(step) else return false
    reason = refusal(latest, handover.value) else return true
    rejections.push(Rejection { mirror: answer.mirror, rejected: :roster(handover.roster, reason) })
    false
  })

  rejections
}

spec fn Answer.goes_on(self, latest: Roster, step: Int) -> Bool {
  0 <= step < @bundle.handovers.size and follows(latest, @bundle.handovers[step].value)
}

// Takes the next step if these valid handovers agree on it, and otherwise halts for good.
fn Verifier.advance(edit self, valid: [Frozen<Handover>]) {
  require valid.size > 0, @fork is none
  proved require every handover in valid { follows(@chain.latest(), handover.value) }
  claim @continues(old self) and @held == old @held
  claim (@fork is none) == every handover in valid { handover.roster == valid[0].roster }
  claim if @fork is some(fork) {
    @chain == old @chain
      and fork.one == valid[0].roster
      and fork.other != fork.one
      and any handover in valid { handover.roster == fork.other }
  } else {
    @chain.steps == old @chain.steps + [valid[0]]
  }

  next = valid[0]
  if valid.first_where(handover => handover.roster != next.roster) is some(rival) {
    @fork = Fork { one: next.roster, other: rival.roster }
  } else {
    @chain.extend(next) catch _ { panic("the handover was just checked") }
  }
}

// Says why it can't take the offer, or returns none if it can.
fn Verifier.release_refusal(self, now: Size, offer: SignedRelease) -> ReleaseRefusal? {
  claim (result is none) == (@can_rely_on(offer, now) and @is_no_rollback(offer))

  if @fork is not none { return :chain_is_forked }

  backing = offer.backing(@chain.latest())
  if not backing.is_enough() {
    return :too_few_backers(backing, departed_backers(@chain, offer))
  }

  if not @chain.has_roster(offer.roster_number) { return :needs_roster(offer.roster_number) }
  if @schedule.has_expired(offer.date, now) { return :expired }

  held = try @held
  if held.keeps_out(offer) { :not_newer(held.signed.release.version) } else { none }
}

// A later roster overrides any version, or a thief's high one would outlast the handover.
fn Held.keeps_out(self, offer: SignedRelease) -> Bool {
  offer.roster_number <= @under
    and offer.release != @signed.release
    and offer.release.version <= @signed.release.version
}

// Takes an offer that it has no reason to refuse.
fn Verifier.hold(edit self, offer: Frozen<SignedRelease>) {
  proved require offer.is_backed_by(@chain.latest()) and @chain.has_roster(offer.roster_number)
  claim self == Verifier { ..old self, held: @held }

  // It keeps the offer unless that's an older copy of what it holds.
  claim @held?.signed
    == if (old self).has_a_better_copy(offer.value) { (old @held)?.signed } else { offer }

  // A release that's still backed stays under the latest roster that any copy of it named.
  claim if old @held is some(before)
      and before.signed.release == offer.release
      and before.signed.is_backed_by(@chain.latest()) {
    @held?.under == max(before.under, offer.roster_number)
  } else if (old self).is_replay(offer.value, @chain.steps.size) {
    @held?.under == (old @held)?.under
  } else {
    @held?.under == offer.roster_number
  }

  if edit @held is some(held) and held.signed.release == offer.release {
    held.merge(offer, @chain.latest())
  } else {
    @held = Held { signed: offer, under: offer.roster_number }
  }
}

// Takes in another copy of the same release. A replay mustn't make it forget a later date, or a
// later roster. But a date that only the departed back can't keep out the newest roster's renewal.
fn Held.merge(edit self, offer: Frozen<SignedRelease>, newest: Roster) {
  is_older = offer.date < @signed.date or offer.roster_number < @under
  if is_older and @signed.backing(newest).is_enough() {
    @under = max(@under, offer.roster_number)
    if offer.date > @signed.date { @signed = offer }
  } else if offer.date >= @signed.date or offer.roster_number == newest.number {
    @signed = offer
    @under = offer.roster_number
  }
}

spec fn Verifier.has_a_better_copy(self, offer: SignedRelease) -> Bool {
  @is_replay(offer, @chain.steps.size)
    or (@held is some(held)
      and held.signed.release == offer.release
      and held.signed.is_backed_by(@chain.latest())
      and (held.signed.date, held.under) > (offer.date, offer.roster_number))
}

fn departed_backers(chain: Chain, signed: SignedRelease) -> List<Name> {
  var departed = List<Name>()
  for endorsement in signed.endorsements {
    if endorsement.statement == signed.statement() and chain.has_lost(endorsement.signer) {
      departed.push_unique(endorsement.signer)
    }
  }

  departed.sorted()
}
