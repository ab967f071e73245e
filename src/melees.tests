// Maintainers on a network that's worse than a scenario can describe: any message may be lost or
// held back on its own, and whoever has just finished something tends to vanish with the news.
// The rules are checked after each message.
import random
import ./archives { Archive }
import ./bundles { Bundle, SignedRelease }
import ./endorsements { Release, SigningKey }
import ./fixtures { founders, names, roster }
import ./maintainers { Maintainer }
import ./messages { Outgoing }
import ./rosters { Lineup, Name, Roster }
import ./schedules { Renewal, Schedule }
import ./verifiers { Answer, Verifier }

const everyone = names("ann bo cy dee eve fay")

// Who asked for a release, and the number of the newest roster that had taken over by then.
data Asking { name: Name, roster_number: Size }

type Melee {
  rng: random.Rng,
  now: Size = 0,  // each round is a tick
  nodes: Map<Name, Maintainer> = Map(),
  in_flight: List<(Name, Outgoing)> = [],
  away: Map<Name, Int> = Map(),  // for how many more rounds
  asked: Map<Release, Asking> = Map(),
  published: List<Frozen<SignedRelease>> = [],
  first_published: Map<Release, Size> = Map(),
  truth: Archive = Archive(founders.lineup),  // all that any maintainer has collected
}

fn Melee.new(seed: Int, schedule: Schedule = :forever) -> Melee {
  var melee = Melee { rng: random.new(seed) }
  for name in everyone {
    melee.nodes[name] = Maintainer(SigningKey.issue(name), founders.lineup, everyone, schedule)
  }

  melee
}

// Versions tend to rise, but not in order.
fn Melee.ask_for_a_release(edit self, name: Name) {
  release = Release { version: 1000 * (@asked.size + @rng.below(3)) + @asked.size, name }
  @asked[release] = Asking { name, roster_number: @truth.chain.steps.size }
  @nodes[name].ask_for_release(release)
}

fn Melee.propose(edit self, name: Name) -> ignorable Lineup {
  size = @rng.between(1, 5)
  lineup = roster(1, @rng.sample(everyone, size).join(" ")).lineup
  @nodes[name].propose(@now, lineup)
  lineup
}

// Fires the timers, and then tries the messages in any order. Some may be left for a later round.
fn Melee.round(edit self, trouble: F64) {
  for name in everyone.filter(name => not @away.has(name)) {
    for sent in @nodes[name].on_timer(@now) { @in_flight.push((name, sent)) }
  }

  while not @in_flight.is_empty() and not @rng.chance(trouble / 10.0) {
    (sender, sent) = @in_flight.swap_remove(@rng.below(@in_flight.size))
    if @away.has(sender) or @away.has(sent.to) or @rng.chance(trouble) { continue }
    if @deliver(sender, sent) and @rng.chance(5.0 * trouble) {
      @away[sent.to] = @rng.between(1, 20)
    }
  }

  for _, edit rounds in @away { rounds -= 1 }
  @away.retain((_, rounds) => rounds > 0)
  @now += 1
}

// Returns whether the message completed a handover or a release.
fn Melee.deliver(edit self, sender: Name, sent: Outgoing) -> Bool {
  edit node = @nodes[sent.to]
  for reply in node.receive(@now, sender, sent.message) { @in_flight.push((sent.to, reply)) }
  news = node.archive.bundle(@truth.chain.steps.size)
  is_news = @truth.absorb(news)
  if news.release is some(signed) and not @published.has(signed) {
    @expect_a_seat_behind(signed.release)
    @published.push(signed)
    _ = @first_published.get_or_insert(signed.release, @now)
  }

  is_news
}

// Whoever asked for it was on the newest roster then, or has been on one since.
fn Melee.expect_a_seat_behind(self, release: Release) {
  asking = @asked[release]
  expect @truth.chain.after(asking.roster_number - 1).any(step => step.roster.has(asking.name))
}

fn Melee.fight(edit self) {
  for _ in 0..200 {
    for name in everyone {
      if @rng.chance(0.05) { @propose(name) }
      if @rng.chance(if @truth.chain.has_lost(name) { 0.3 } else { 0.03 }) {
        @ask_for_a_release(name)
      }
    }

    @round(trouble: 0.15)
  }
}

// Once everyone is back, the newest roster has published something as new as all that came before.
fn Melee.expect_renewal(edit self) {
  for _ in 0..100 { @round(trouble: 0.0) }
  if @truth.release is some(newest) { expect newest.roster_number == @truth.chain.steps.size }
}

test "nobody who has left starts a release, and the newest is renewed" (seed: u32) {
  set_time_limit(120s)
  var melee = Melee(seed)
  melee.fight()
  melee.expect_renewal()
}

// The client learns the chain a step at a time. At each, a mirror replays releases in any order.
fn Melee.expect_no_rollback(edit self) {
  var verifier = Verifier(founders.lineup, :forever), versions = List<Int>()
  for step in @truth.chain.steps {
    for signed in @rng.sample(@published, @published.size / 2) {
      bundle = Bundle { handovers: [step], release: signed }
      _ = verifier.review(0, [Answer { mirror: "liar", bundle }])
      if verifier.held is some(held) { versions.push(held.signed.release.version) }
    }
  }

  expect versions.is_sorted()
}

test "no roster publishes below an earlier one, so no mirror can lower a version" (seed: u32) {
  set_time_limit(120s)
  var melee = Melee(seed)
  melee.fight()
  ranks = melee.published.map(signed => (signed.roster_number, signed.release.version))
  expect ranks.sorted().map(rank => rank.1).is_sorted()
  melee.expect_no_rollback()
}

test "every copy of a version has expired one lifetime after a higher one is published" (
  seed: u32,
) {
  set_time_limit(120s)
  renewal = Renewal { period: 1 + seed % 5, lifetime: 6 }
  schedule = Schedule.expiring(renewal)
  var melee = Melee(seed, schedule)
  melee.fight()
  for higher, at in melee.first_published {
    for signed in melee.published {
      expect signed.release.version >= higher.version
        or schedule.has_expired(signed.date, at + renewal.lifetime)
    }
  }

  melee.expect_renewal()
  if melee.truth.release is some(newest) { expect melee.now - newest.date <= renewal.period }
}

// Returns each successor that a maintainer had pending while it knew of no later roster.
fn Melee.dither(edit self) -> Set<Roster> {
  var proposed = Set<Roster>(), pending = Map<Name, Lineup>()
  for _ in 0..200 {
    for name in everyone {
      if @rng.chance(0.2) { pending[name] = @propose(name) }
      if @rng.chance(0.3) {
        @nodes[name].withdraw()
        pending.swap_remove(name)
      }
    }

    for name, lineup in pending {
      proposed.add(Roster { number: @nodes[name].archive.chain.steps.size + 1, lineup })
    }

    @round(trouble: 0.15)
  }

  proposed
}

test "a withdrawn proposal is never put to a later roster, and leaves the members free" (
  seed: u32,
) {
  set_time_limit(120s)
  var melee = Melee(seed)
  proposed = melee.dither()
  for name in everyone { melee.nodes[name].withdraw() }
  for _ in 0..100 { melee.round(trouble: 0.0) }
  expect melee.truth.chain.after(1).all(step => proposed.has(step.roster))

  // No vote is left over, so the very next roster is the next one that's proposed.
  sitting = copy melee.truth.chain.latest()
  lineup = melee.propose(melee.rng.sample(sitting.lineup.members, 1)[0])
  for _ in 0..200 { melee.round(trouble: 0.0) }
  expect melee.truth.chain.latest() == Roster { number: sitting.number + 1, lineup }
}
