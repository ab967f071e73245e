// Whole runs of random scenarios, judged by rules that are written out from SPEC.md.
import ./endorsements { Endorsement, Statement }
import ./fixtures { names }
import ./rosters { Roster }

const everyone = "ann bo cy dee eve fay gus"
const all_lies = "freeze rewind skip tamper pad strip usurp backdoor"

// Its threshold is at least 2, so the one key that the thief gets is never enough.
fn random_lineup(edit rng: random.Rng) -> Text {
  size = 2 + rng.below(4)
  threshold = size - rng.below((size + 1) / 2)
  "{threshold} of {rng.sample(names(everyone), size).join(" ")}"
}

fn pick(edit rng: random.Rng, choices: Str, count: Size = 1) -> Text {
  rng.sample(names(choices), count).join(" ")
}

// Bursts of rival proposals, releases and outages, and then a calm in which everyone is online.
fn stormy_scenario(seed: Int) -> Scenario {
  var rng = random.new(seed)
  nodes = "{everyone} honest slow thief laptop server"
  var lines: List<Text> = [
    "maintainers {everyone}",
    "founders {random_lineup(edit rng)}",
    "mirror honest",
    "mirror slow lags 300",
    "mirror thief lies {all_lies}",
    "client laptop uses thief slow honest",
    "client server uses honest thief",
    "network delay {1 + rng.below(3)}",
    "network loss {rng.below(30)}%",
    "network repeats {rng.below(30)}%",
    "at 0 thief steals {pick(edit rng, everyone)}",
    "at 0 laptop sleeps",
  ]

  for step in 0..60 {
    event = match rng.below(10) {
      0..=2 => "{pick(edit rng, everyone)} proposes {random_lineup(edit rng)}"
      3 => "{pick(edit rng, everyone)} releases {step} r{step}"
      4 => "{pick(edit rng, nodes)} sleeps"
      5..=7 => "{pick(edit rng, nodes)} wakes"
      8 => "network splits {pick(edit rng, nodes, 4)}"
      else => "network heals"
    }

    lines.push("at {step / 6 * 40} {event}")
  }

  for node in names(nodes) { lines.push("at 400 {node} wakes") }
  scenario.parse(lines.join("\n") + "\nat 400 network heals\nend 2500")
}

fn has_enough(roster: Roster, statement: Statement, endorsements: [Endorsement]) -> Bool {
  signers =
    Set.of(endorsements.filter(each => each.statement == statement).map(each => each.signer))
  signers.intersection(Set.of(roster.lineup.members)).size >= roster.lineup.threshold
}

fn expect_recovery(seed: Int) {
  plan = stormy_scenario(seed)
  world = run(plan, seed)
  archive = world.maintainers["ann"].archive
  steps = archive.chain.steps
  latest = archive.chain.latest()

  for at in 1..steps.size {
    (outgoing, incoming) = (steps[at - 1].roster, steps[at].roster)
    expect incoming.number == outgoing.number + 1
    expect has_enough(outgoing, :succession(outgoing, incoming), steps[at].endorsements)
    expect has_enough(incoming, :succession(outgoing, incoming), steps[at].endorsements)
    expect plan.events.any(event => {
      event.action is :propose(name, lineup) and outgoing.has(name) and lineup == incoming.lineup
    })
  }

  // Nothing that a sitting member asked for is stuck.
  for name, maintainer in world.maintainers {
    expect maintainer.archive.chain.steps.map(step => step.roster) == steps.map(step => step.roster)
    expect maintainer.proposal is none or not latest.has(name)
  }

  for event in plan.events {
    if event.action is :release(name, release) and latest.has(name) {
      expect archive.release is some(newest) and newest.release.version >= release.version
    }
  }

  for _, client in world.clients {
    verifier = client.verifier
    expect verifier.chain.steps.map(step => step.roster) == steps.map(step => step.roster)
    expect verifier.trusted_release() == archive.release?.release
    expect client.ever_trusted.all(release => release.name != "backdoor")
    expect client.ever_trusted.map(release => release.version).is_sorted()
    expect client.rejections.all(each => each.mirror == "thief" or each.rejected is :release(_, _))
    if verifier.accepted is some(signed) {
      expect has_enough(latest, :release(signed.release), signed.endorsements)
    }
  }
}

test "after any storm, everyone has the same sound chain and release" (seed: u32) {
  set_time_limit(120s)
  expect_recovery(seed)
}

test "the storm in which a replaced proposal once stalled" { expect_recovery(769237669) }

test "a run can be repeated" {
  plan = stormy_scenario(7)
  expect run(plan, 7).clients == run(plan, 7).clients
  expect run(plan, 7).clients["laptop"].verifier.chain.steps.size > 2
}
