// Whole runs in which maintainers are cut off, or leave for good, at an awkward moment.
import random
import ./fixtures { alder, birch, names, roster }
import ./outcomes { Outcome, ticks_per_retry }
import ./rosters { Lineup, Name }

const stranded_release: Str = embed "../examples/stranded-release.txt"

fn play(events: Str) -> Outcome {
  Outcome("""
    maintainers ann bo cy dee eve fay gus hal ida
    founders 2 of ann bo cy
    mirror hub
    client laptop uses hub
    {events}
    end 1000
    """)
}

test "a handover that only a mirror heard of is finished without its proposer" {
  outcome = play("""
    at 0 ann releases 1 alder
    at 30 ann proposes 2 of dee eve fay
    at 37 network splits ann hub laptop
    at 60 ann sleeps
    at 60 network heals
    at 100 dee releases 2 birch
    """)
  outcome.expect_clients_up_to_date()
  expect outcome.published() == birch
}

test "a release that only a mirror heard of is renewed without its publisher" {
  outcome = Outcome(stranded_release)
  outcome.expect_clients_up_to_date()
  expect outcome.published() == birch
}

test "a release is seen through if its publisher leaves at any stage after it was heard" {
  outcome = play("""
    at 30 ann releases 2 birch
    at {each(32..40)} ann sleeps
    at 70 bo proposes 2 of dee eve fay
    """)
  outcome.expect_clients_up_to_date()
  expect outcome.published() == birch
}

test "newcomers renew a release though the founders retire as soon as they've handed over" {
  outcome = play("""
    at 6 hal sleeps
    at 6 ida sleeps
    at 6 dee sleeps
    at 6 eve sleeps
    at 6 fay sleeps
    at 6 gus sleeps
    at 10 ann releases 2 birch
    at 99 hal wakes
    at 99 ida wakes
    at 99 ann proposes 2 of hal ida
    at 110 network splits ann bo cy
    """)
  outcome.expect_clients_up_to_date()
  expect outcome.published() == birch
}

test "maintainers who missed the news of their own departure can't publish a release" {
  outcome = play("""
    at 0 ann releases 2 birch
    at 30 ann proposes 2 of dee eve fay
    at 37 network splits bo cy
    at 500 bo releases 3 rogue
    at 600 network heals
    """)
  expect outcome.world.clients["laptop"].ever_trusted == Set.of([birch])
}

test "a departed maintainer's release isn't inherited when the handover is finished again" {
  outcome = play("""
    at 0 cy sleeps
    at 0 ann releases 1 alder
    at 60 ann proposes 2 of dee eve fay
    at 67 network splits ann hub laptop
    at 200 bo sleeps
    at 300 cy wakes
    at 300 cy releases 2 rogue
    at 400 bo wakes
    at 500 network heals
    """)
  expect outcome.world.clients["laptop"].ever_trusted == Set.of([alder])
  outcome.expect_clients_up_to_date()
}

test "an answer from someone who has long since left doesn't get a roster chosen" {
  last_straw = each("ann proposes 1 of dee", "eve wakes")
  outcome = play("""
    at 0 eve sleeps
    at 10 ann proposes 2 of dee eve
    at 100 dee sleeps
    at 500 {last_straw}
    at 700 bo proposes 2 of ann bo
    """)
  expect outcome.reached() == roster(2, "ann bo")
}

const everyone = "ann bo cy dee eve fay gus"

// From three to five members, so that at least one can be spared.
fn draw_lineup(edit rng: random.Rng) -> Lineup {
  size = rng.between(3, 5)
  roster(1, rng.sample(names(everyone), size).join(" ")).lineup
}

// One handover, which begins at tick 60. At some moment of it, an island is cut off. Each side has
// a mirror and a client.
data Rift { founders: Lineup, successors: Lineup, delay: Int, at: Int }

fn Rift.new(edit rng: random.Rng) -> Rift {
  founders = draw_lineup(edit rng)
  successors = draw_lineup(edit rng)
  delay = rng.between(1, 3)
  Rift { founders, successors, delay, at: 62 + rng.below(8 * delay) }
}

fn Rift.script(self, proposer: Name, island: [Name]) -> Text {
  """
    maintainers {everyone}
    founders {@founders}
    mirror hub
    mirror outpost
    client laptop uses hub
    client kiosk uses outpost
    network delay {@delay}
    at 0 {proposer} releases 1 alder
    at 60 {proposer} proposes {@successors}
    at {@at} network splits outpost kiosk {island.join(" ")}
    end 600
    """
}

// As many of these as can leave, in this order, while both rosters keep a threshold.
fn Rift.spare(self, candidates: [Name]) -> List<Name> {
  var gone = List<Name>()
  for name in candidates {
    can_go = [@founders, @successors].all(lineup => {
      lineup.members.count(member => member != name and not gone.has(member)) >= lineup.threshold
    })

    if can_go { gone.push_unique(name) }
  }

  gone
}

fn expect_no_one_is_missed(seed: Int) {
  var rng = random.new(seed)
  rift = Rift(edit rng)
  proposer = rng.sample(rift.founders.members, 1)[0]
  gone = rift.spare([proposer] + rng.sample(names(everyone), 3))

  var script = "{rift.script(proposer, gone)}\nat 120 network heals\n"
  for name in gone { script.add("at 120 {name} sleeps\n") }
  Outcome(script, seed).expect_clients_up_to_date()

  // The rift catches a release at each of its stages.
  for lead in 0..7 * rift.delay by rift.delay {
    release = "at {rift.at - lead} {proposer} releases 2 birch"
    Outcome(script + release, seed).expect_clients_up_to_date()
  }
}

test "clients catch up whenever a few maintainers leave during a handover or release" (seed: u32) {
  set_time_limit(120s)
  expect_no_one_is_missed(seed)
}

fn expect_departure_is_final(seed: Int) {
  var rng = random.new(seed)
  rift = Rift(edit rng)
  proposer = rng.sample(rift.founders.members, 1)[0]

  // The worst rifts cut most of the founders off from the proposer.
  island = names(everyone).filter(name => {
    rng.chance(if name != proposer and rift.founders.members.has(name) { 0.9 } else { 0.1 })
  })

  script = rift.script(proposer, island)

  // The first run shows who has left, if the rift didn't hold up the handover.
  chain = Outcome(script, seed).truth.archive.chain
  var sequel = "at 400 network heals\n"
  for index, name in rift.founders.members {
    if chain.has_lost(name) { sequel.add("at 300 {name} releases {index + 2} rogue\n") }
  }

  outcome = Outcome("{script}\n{sequel}", seed)
  outcome.expect_clients_up_to_date()
  expect outcome.published() == alder
}

test "no rift lets those who have left a roster get a release published" (seed: u32) {
  expect_departure_is_final(seed)
}

// Maintainers come and go, but only while nothing is happening, so nobody leaves in mid-vote.
fn expect_only_the_present_are_chosen(seed: Int) {
  var rng = random.new(seed), online = List<Name>()
  founders = draw_lineup(edit rng)
  var script = "maintainers {everyone}\nfounders {founders}\nend 1000\n"
  for at in 0..1000 by 200 {
    online = rng.sample(names(everyone), 4)
    for name in names(everyone) {
      script.add("at {at} {name} {if online.has(name) { "wakes" } else { "sleeps" }}\n")
    }

    for name in founders.members {
      pair = rng.sample(names(everyone), 2).join(" ")
      if rng.chance(0.3) { script.add("at {at} {name} proposes 2 of {pair}\n") }
    }
  }

  outcome = Outcome(script, seed)
  reached = outcome.reached()
  for name, maintainer in outcome.world.maintainers {
    // Whoever was chosen has taken over, and no proposal is waiting that could go ahead.
    expect maintainer.signer.successor_to(reached.number) is none
    sitting = maintainer.archive.chain.latest()
    if online.has(name) and sitting.has(name) and maintainer.proposal is some(proposal) {
      expect not (is_quorate(sitting.lineup, online) and is_quorate(proposal, online))
    }
  }
}

fn is_quorate(lineup: Lineup, present: [Name]) -> Bool {
  lineup.members.count(member => present.has(member)) >= lineup.threshold
}

test "a roster is chosen just when enough of its members are there to take over" (seed: u32) {
  expect_only_the_present_are_chosen(seed)
}

// ann first asks at 12, and her two retries are at 15 and 18. Only the first request finds dee.
test "the allowance is two retries, whether the proposer is there, asleep or cut off" {
  (leaves, returns) = each(
    ("ann wakes", "ann wakes"),
    ("ann sleeps", "ann wakes"),
    ("network splits ann", "network heals"),
  )
  at = each(16..=24)
  outcome = play("""
    at 0 eve sleeps
    at 10 ann proposes 2 of dee eve
    at 15 dee sleeps
    at 15 {leaves}
    at {at} {returns}
    at {at} eve wakes
    """)
  expect outcome.has_chosen_a_successor() == (at <= 18)
}

fn Outcome.has_chosen_a_successor(self) -> Bool {
  @world.maintainers.any((_, maintainer) => maintainer.signer.successor_to(1) is not none)
}

// dee has been gone for over three retries when eve comes, and the founders sleep at any time.
test "newcomers aren't chosen until they're there together, whoever sleeps" (seed: u32) {
  var rng = random.new(seed)
  delay = rng.between(1, 3)
  retry = ticks_per_retry(delay)
  dee_leaves = 10 + rng.below(5 * retry)
  eve_comes = dee_leaves + 3 * retry + rng.below(100)
  var script = """
    maintainers ann bo cy dee eve
    founders 2 of ann bo cy
    network delay {delay}
    network repeats {rng.below(30)}%
    at 0 eve sleeps
    at 10 ann proposes 2 of dee eve
    at {dee_leaves} dee sleeps
    at {eve_comes} eve wakes

    """
  for name in names("ann bo cy") {
    sleeps = 10 + rng.below(5 * retry)
    script.add("at {sleeps} {name} sleeps\nat {sleeps + rng.below(200)} {name} wakes\n")
  }

  expect not Outcome("{script}end 400", seed).has_chosen_a_successor()

  reunion = Outcome("{script}at 400 dee wakes\nend 600", seed)
  expect reunion.reached() == roster(2, "dee eve")
}

test "a proposal is done when its lineup takes over, whenever its maintainer wakes" (seed: u32) {
  delay = 1 + Int(seed) % 3
  for at in 10..10 + 15 * delay {
    outcome = Outcome(
      """
        maintainers ann bo cy dee
        founders 2 of ann bo cy
        network delay {delay}
        at 0 bo sleeps
        at 5 bo proposes 2 of bo cy dee
        at 10 ann proposes 2 of bo cy dee
        at {at} bo wakes
        end 150
        """,
      seed,
    )
    expect outcome.reached() == roster(2, "bo cy dee")
    expect outcome.world.maintainers["bo"].proposal is none
  }
}

// bo sleeps through four handovers, proposes before or among them, and hears of them all at once.
test "a sleeper's proposal is done just if its lineup succeeded a roster that it sat on" (
  seed: u32,
) {
  var rng = random.new(seed)
  pool = ["bo", "dee", "bo dee eve", "dee eve"].map(others => roster(1, "ann cy {others}").lineup)
  history = List.filled_by(5, _ => pool[rng.below(pool.size)])
  (proposal, made_under) = (pool[rng.below(pool.size)], rng.below(history.size))
  var script = """
    maintainers ann bo cy dee eve
    founders {history[0]}
    at 0 bo sleeps
    at {50 * made_under + 40} bo proposes {proposal}
    at 300 bo wakes
    end 400

    """
  for at in 1..history.size { script.add("at {50 * at} ann proposes {history[at]}\n") }

  // The first handover that he missed counts even if it came before his proposal.
  var is_done = false
  for at in 1..history.size {
    if history[at - 1].members.has("bo") and history[at] == proposal {
      if at == 1 or at > made_under { is_done = true }
    }
  }

  outcome = Outcome(script, seed)
  is_seated = history[history.size - 1].members.has("bo")
  expect outcome.chain().map(each => each.lineup)
    == if is_seated and not is_done { history + [proposal] } else { history }
  expect (outcome.world.maintainers["bo"].proposal is none) == (is_done or is_seated)
}
