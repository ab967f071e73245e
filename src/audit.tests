import random
import ./endorsements { Tally }
import ./fixtures { roster }
import ./outcomes { Outcome }
import ./rosters { Name }
import ./storms { Storm, calm_until, storm_until }
import ./verifiers { Rejection, ReleaseRefusal }

test "a client that was deceived for a while is reported, though it has recovered" {
  outcome = Outcome("""
    maintainers ann bo
    founders 1 of ann
    mirror honest
    mirror thief lies backdoor
    client laptop uses honest thief
    at 0 network splits laptop thief
    at 10 ann proposes 1 of bo
    at 50 thief steals ann
    at 60 bo releases 5 elm
    at 200 network heals
    end 300
    """)
  expect outcome.trusted_by("laptop") == Release { version: 5, name: "elm" }
  expect outcome.verdict("laptop") == :false_release(Release { version: 1, name: "backdoor" })
}

test "a handover cures a client that took a forged release, whose version is as high or higher" {
  (sequel, real) = each(("", "alder"), ("at 350 dee releases 2 birch", "birch"))
  outcome = Outcome("""
    maintainers ann bo cy dee eve
    founders 2 of ann bo cy
    mirror hub
    mirror thief lies backdoor
    client laptop uses hub thief
    at 0 laptop sleeps
    at 10 ann releases 1 alder
    at 50 bo proposes 2 of cy dee eve
    at 150 thief steals ann bo
    at 150 hub sleeps
    at 160 laptop wakes
    at 300 hub wakes
    {sequel}
    end 500
    """)
  expect outcome.trusted_by("laptop")?.name == real
  expect outcome.verdict("laptop") == :false_release(Release { version: 2, name: "backdoor" })
}

test "a forgery isn't real just because someone asked for a release of that name" {
  outcome = Outcome("""
    maintainers ann bo
    founders 1 of ann
    mirror thief lies backdoor
    client laptop uses thief
    at 0 thief steals ann
    at 0 bo releases 1 backdoor  # bo has no seat, so this is never published
    end 100
    """)
  expect outcome.verdict("laptop") == :false_release(Release { version: 1, name: "backdoor" })
}

test "waking a client that's already awake doesn't make it forget an honest answer" {
  outcome = Outcome("""
    maintainers ann bo
    founders 1 of ann
    mirror honest
    mirror thief lies backdoor
    client laptop uses honest thief
    at 0 laptop sleeps
    at 0 thief sleeps
    at 10 ann proposes 1 of bo
    at 50 thief steals ann
    at 99 laptop wakes
    at 105 honest sleeps
    at 105 thief wakes
    at 105 laptop wakes
    end 300
    """)
  expect outcome.verdict("laptop") == :up_to_date
}

// A storm, after which two mirrors steal a threshold of one roster's keys. It's a past roster
// unless there was no handover. Then clients return who fell asleep at random times in the storm.
data Heist {
  history: List<Roster>,
  newest: Release?,
  loot: List<Name>,
  before: Outcome,
  after: Outcome,
}

table Target     | mirrors: Str {
  offered_a_fork | "usurper honest"
  offered_a_fake | "forger honest"
  usurpers_own   | "usurper"
  forgers_own    | "forger"
  rescued        | "forger honest_but_late"
}

fn Heist.new(seed: Int, is_lossy: Bool = false) -> Heist {
  var rng = random.stream(seed, 1), script = Storm { smallest_roster: 1, is_lossy }.script(seed)
  script.add("mirror usurper lies usurp\nmirror forger lies backdoor\nmirror honest_but_late\n")
  for target in Target.all {
    script.add("client {target.name} uses {target.mirrors}\n")
    script.add("at {rng.below(storm_until)} {target.name} sleeps\n")
  }

  // The first run shows whom to rob. The second is the same until the theft.
  before = Outcome(script + "end {calm_until}", seed)
  archive = before.world.maintainers["ann"].archive
  history = archive.chain.steps.map(step => step.roster)
  robbed = history[rng.below(max(history.size - 1, 1))].lineup
  loot = rng.sample(robbed.members, robbed.threshold)

  theft = calm_until + 1
  for thief in ["usurper", "forger"] { script.add("at {theft} {thief} steals {loot.join(" ")}\n") }
  for target in Target.all { script.add("at {theft} {target.name} wakes\n") }
  script.add("at {theft} honest_but_late sleeps\nat {theft + 100} honest_but_late wakes\n")

  after = Outcome(script + "end {theft + 300}", seed)
  expect after.chain() == history

  newest = archive.release?.release
  Heist { history, newest, loot, before, after }
}

fn Heist.stolen_from(self, sitting: Roster) -> Int { @loot.count(name => sitting.has(name)) }

fn Heist.controls(self, sitting: Roster) -> Bool {
  @stolen_from(sitting) >= sitting.lineup.threshold
}

fn Heist.latest(self) -> Roster { @history[@history.size - 1] }

fn Heist.known_to(self, target: Target) -> Roster {
  @before.world.clients[target.name].verifier.chain.latest()
}

fn Heist.verdict(self, target: Target) -> Verdict { @after.verdict(target.name) }

fn Heist.fake(self) -> Release {
  Release { version: (@newest?.version else 0) + 1, name: "backdoor" }
}

fn coup_against(sitting: Roster) -> Roster { roster(sitting.number + 1, "usurper") }

// What has to become of a client, worked out from what it knew before the theft.
fn Heist.fate(self, target: Target) -> Verdict {
  (known, latest) = (@known_to(target), @latest())
  missed_nothing = known == latest and @before.trusted_by(target.name) == @newest
  match target {
    :offered_a_fork if @controls(known) and known != latest => :halted
    :offered_a_fork if @controls(latest) => :false_roster(coup_against(latest))
    :offered_a_fake | :rescued if @controls(latest) => :false_release(@fake())
    :rescued if @controls(known) => :false_release(@fake())
    :offered_a_fork | :offered_a_fake | :rescued => :up_to_date
    :usurpers_own if @controls(known) => :false_roster(coup_against(known))
    :forgers_own if @controls(known) => :false_release(@fake())
    :usurpers_own | :forgers_own => if missed_nothing { :up_to_date } else { :behind }
  }
}

fn Heist.expect_halt(self) {
  known = @known_to(:offered_a_fork)
  verifier = @after.world.clients[Target.offered_a_fork.name].verifier
  expect verifier.chain.latest() == known and @after.trusted_by(Target.offered_a_fork.name) is none
  expect verifier.fork is some(fork)
    and Set.of([fork.one, fork.other]) == Set.of([@history[known.number], coup_against(known)])
}

fn Heist.expect_refusal(self) {
  latest = @latest()
  tally = Tally { backers: @stolen_from(latest), needed: latest.lineup.threshold }
  reason =
    ReleaseRefusal.too_few_backers(tally, @loot.filter(name => not latest.has(name)).sorted())
  client = @after.world.clients[Target.offered_a_fake.name]
  expect client.rejections.has(Rejection { mirror: "forger", rejected: :release(@fake(), reason) })
  expect @after.trusted_by(Target.offered_a_fake.name) == @newest
}

fn Heist.expect_every_fate(self) {
  for target in Target.all { expect @verdict(target) == @fate(target) }
  if @fate(:offered_a_fork) is :halted { @expect_halt() }
  if @fate(:offered_a_fake) is :up_to_date { @expect_refusal() }

  // Even if it was deceived first, keys that no longer make a threshold can't hold it back.
  if not @controls(@latest()) { expect @after.trusted_by(Target.rescued.name) == @newest }
}

test "a threshold of a past roster's keys does just the harm that it must" (seed: u32) {
  set_time_limit(120s)
  Heist(seed).expect_every_fate()
}

test "heists reach every verdict, a roster of one, and a fake that only the departed back" {
  set_time_limit(120s)
  heists = List.filled_by(40, seed => Heist(seed))
  for heist in heists { heist.expect_every_fate() }

  expect heists.any(heist => heist.verdict(:offered_a_fork) is :halted)
  expect heists.any(heist => heist.verdict(:offered_a_fork) is :up_to_date)
  expect heists.any(heist => heist.verdict(:usurpers_own) is :false_roster(_))
  expect heists.any(heist => heist.verdict(:forgers_own) is :false_release(_))
  expect heists.any(heist => heist.verdict(:forgers_own) is :behind)
  expect heists.any(
    heist => heist.verdict(:rescued).is_deceived() and not heist.controls(heist.latest())
  )
  expect heists.any(heist => heist.history.size > 2 and heist.history[1].lineup.members.size == 1)
  expect heists.any(heist => {
    heist.controls(heist.known_to(:offered_a_fake)) and heist.stolen_from(heist.latest()) == 0
  })
}

// Here the honest mirror may go unheard for a whole poll, so a client's fate is partly luck.
test "on a lossy network, only a threshold of stolen keys halts or deceives a client" (seed: u32) {
  set_time_limit(120s)
  heist = Heist(seed, is_lossy: true)
  for target in Target.all {
    client = heist.after.world.clients[target.name]
    passed = client.verifier.chain.after(heist.known_to(target).number - 1).map(step => step.roster)
    verdict = heist.verdict(target)
    expect verdict.is_deceived()
      == (passed.any(each => each.has("usurper")) or client.ever_trusted.has(heist.fake()))

    match verdict {
      :halted => expect heist.controls(client.verifier.chain.latest())
      :false_roster(coup) => expect heist.controls(heist.history[coup.number - 2])
      :false_release(_) => expect passed.any(each => heist.controls(each))
      :up_to_date => expect client.verifier.chain.latest() == heist.latest()
      :behind => expect not target.mirrors.contains("honest")
      :expired => panic("a heist's releases last forever")
    }
  }
}

test "an expired release outranks being behind, but not a halt or a deception" {
  outcome = Outcome("""
    maintainers ann bo
    founders 1 of ann
    releases renew every 100 and last 250
    mirror hub
    mirror ice lies freeze
    mirror thief lies usurp
    client kiosk uses ice
    client laptop uses hub thief
    client captive uses thief
    at 0 ann releases 1 alder
    at 50 laptop sleeps
    at 60 ann proposes 1 of bo
    at 100 thief steals ann
    at 110 laptop wakes
    at 150 thief sleeps
    end 500
    """)
  expect outcome.world.clients.all((_, client) => client.verifier.has_expired(500))
  expect outcome.world.clients.map((name, _) => outcome.verdict(name))
    == [:expired, :halted, :false_roster(roster(2, "thief"))]
}
