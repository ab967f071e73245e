// Whole runs of random scenarios, judged by rules that are written out from SPEC.md.
import ./endorsements { Endorsement, Statement }
import ./outcomes { Outcome, ticks_per_retry }
import ./rosters { Roster }
import ./schedules { Renewal }
import ./storms { Storm, calm_until, storm_until }

const stranded_release: Str = embed "../examples/stranded-release.txt"

fn after_the_calm(seed: Int, storm: Storm = Storm {}) -> Outcome {
  Outcome(storm.script(seed) + "end {calm_until}", seed)
}

fn has_enough(roster: Roster, statement: Statement, endorsements: [Endorsement]) -> Bool {
  signers =
    Set.of(endorsements.filter(each => each.statement == statement).map(each => each.signer))
  signers.intersection(Set.of(roster.lineup.members)).size >= roster.lineup.threshold
}

fn expect_recovery(seed: Int, storm: Storm = Storm {}) {
  Outcome { plan, world, .. } = after_the_calm(seed, storm)
  archive = world.maintainers["ann"].archive
  steps = archive.chain.steps
  latest = archive.chain.latest()

  for at in 1..steps.size {
    (outgoing, incoming) = (steps[at - 1].roster, steps[at].roster)
    expect incoming.number == outgoing.number + 1
    expect has_enough(outgoing, :succession(outgoing, incoming), steps[at].endorsements)
    expect has_enough(incoming, :succession(outgoing, incoming), steps[at].endorsements)
    expect plan.events.any(event => {
      event.action is :propose(name, lineup) and outgoing.has(name) and lineup == incoming.lineup
    })
  }

  // Nothing that a sitting member asked for is stuck.
  for name, maintainer in world.maintainers {
    expect maintainer.archive.chain.steps.map(step => step.roster) == steps.map(step => step.roster)
    expect maintainer.proposal is none or not latest.has(name)
  }

  for event in plan.events {
    if event.action is :release(name, release) and latest.has(name) {
      expect archive.release is some(newest) and newest.release.version >= release.version
    }
  }

  for _, client in world.clients {
    verifier = client.verifier
    expect verifier.chain.steps.map(step => step.roster) == steps.map(step => step.roster)
    expect verifier.trusted_release(plan.end) == archive.release?.release
    expect client.ever_trusted.all(release => release.name != "backdoor")
    expect client.ever_trusted.map(release => release.version).is_sorted()
    expect client.rejections.all(each => each.mirror == "thief" or each.rejected is :release(_, _))
    if verifier.held?.signed is some(signed) {
      expect has_enough(
        latest,
        :release(signed.release, latest.number, signed.date),
        signed.endorsements,
      )
    }
  }
}

test "after any storm, everyone has the same sound chain and release" (seed: u32) {
  set_time_limit(120s)
  expect_recovery(seed)
}

test "everyone recovers from a storm that has rosters of one, too" (seed: u32) {
  set_time_limit(120s)
  expect_recovery(seed, Storm { smallest_roster: 1 })
}

test "everyone recovers from a storm in which releases expire" (seed: u32) {
  set_time_limit(120s)
  expect_recovery(seed, Storm { renewal: Renewal { period: 1 + seed % 100, lifetime: 500 } })
}

test "everyone recovers from a storm in which proposals are withdrawn" (seed: u32) {
  set_time_limit(120s)
  expect_recovery(seed, Storm { smallest_roster: 1, has_withdrawals: true })
}

test "four retries after a storm, a release has the present date, however short its life" (
  seed: u32,
) {
  set_time_limit(120s)
  period = 1 + Int(seed) % 50
  storm = Storm { is_lossy: false, renewal: Renewal { period, lifetime: period + 1 } }

  // Renewals wait for a handover, so this storm has none.
  lines = storm.script(seed).lines().filter(line => not line.contains("proposes")).join("\n")
  retry = ticks_per_retry(scenario.parse("{lines}\nend {storm_until}").conditions.max_delay)
  Outcome { plan, world, .. } = Outcome("{lines}\nend {storm_until + 4 * retry}", seed)
  for _, maintainer in world.maintainers {
    if plan.founders.members.has(maintainer.signer.name())
        and maintainer.archive.release is some(signed) {
      expect signed.date >= plan.schedule.date_at(plan.end - 2 * retry)
    }
  }
}

test "the storm in which a replaced proposal once stalled" { expect_recovery(769237669) }

test "a run can be repeated" {
  clients = after_the_calm(7).world.clients
  expect after_the_calm(7).world.clients == clients
  expect clients["laptop"].verifier.chain.steps.size > 2
}

test "telling a node to be as it already is changes nothing" (seed: u32) {
  set_time_limit(120s)
  var rng = random.stream(seed, 1), script = Storm {}.script(seed) + "end {storm_until}\n"
  Outcome { plan, world, .. } = Outcome(script, seed)
  nodes =
    plan.maintainers + plan.mirrors.map(each => each.name) + plan.clients.map(each => each.name)
  for node in nodes {
    at = rng.below(storm_until)
    latest = plan.events.last_where(event => {
      event.at <= at and (event.action == :sleep(node) or event.action == :wake(node))
    })

    script.add("at {at} {node} {if latest?.action == :sleep(node) { "sleeps" } else { "wakes" }}\n")
  }

  expect Outcome(script, seed).world.clients == world.clients
}

test "a withdrawal with nothing pending changes nothing" (seed: u32) {
  set_time_limit(120s)
  script = Storm { has_withdrawals: true }.script(seed) + "end {storm_until}\n"
  doubled =
    script.lines().map(line => "{line}\n".repeat(if line.ends_with("withdraws") { 2 } else { 1 }))
  expect Outcome(doubled.join(""), seed).world.clients == Outcome(script, seed).world.clients
}

test "a release that only reached a mirror survives its publisher's return, or is replaced" {
  (rescue, trusted) = each(("ann wakes", "birch"), ("dee releases 3 cedar", "cedar"))
  outcome = Outcome("{stranded_release}\nat 900 {rescue}")
  expect outcome.trusted_by("laptop")?.name == trusted
}
