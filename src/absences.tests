// Whole runs in which maintainers are cut off, or leave for good, at an awkward moment.
import ./audit { Truth }
import ./endorsements { Release }
import ./fixtures { birch }
import ./scenario
import ./simulation { World }

data Outcome { world: World, truth: Truth }

fn Outcome.new(script: Str, seed: Int = 1) -> Outcome {
  plan = scenario.parse(script)
  world = simulation.run(plan, seed)
  truth = Truth(plan, world)
  Outcome { world, truth }
}

fn Outcome.published(self) -> Release? { @truth.archive.release?.release }

fn Outcome.expect_clients_up_to_date(self) {
  for _, client in @world.clients { expect @truth.judge(client) == :up_to_date }
}

fn play(events: Str) -> Outcome {
  Outcome("""
    maintainers ann bo cy dee eve fay gus hal ida
    founders 2 of ann bo cy
    mirror hub
    client laptop uses hub
    {events}
    end 1000
    """)
}

test "a handover that only a mirror heard of is finished without its proposer" {
  outcome = play("""
    at 0 ann releases 1 alder
    at 30 ann proposes 2 of dee eve fay
    at 37 network splits ann hub laptop
    at 60 ann sleeps
    at 60 network heals
    at 100 dee releases 2 birch
    """)
  outcome.expect_clients_up_to_date()
  expect outcome.published() == birch
}
