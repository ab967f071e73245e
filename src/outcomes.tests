// How every test of a whole run plays its scenario, and reads the result.
import ./audit { Truth, Verdict }
import ./endorsements { Release }
import ./rosters { Roster }
import ./scenario { Scenario }
import ./simulation { World }

pub data Outcome { plan: Scenario, world: World, truth: Truth }

pub fn Outcome.new(script: Str, seed: Int = 1) -> Outcome {
  plan = scenario.parse(script)
  world = simulation.run(plan, seed)
  truth = Truth(plan, world)
  Outcome { plan, world, truth }
}

// How far the maintainers got.
pub fn Outcome.chain(self) -> List<Roster> { @truth.archive.chain.steps.map(step => step.roster) }
pub fn Outcome.reached(self) -> Roster { @truth.archive.chain.latest() }
pub fn Outcome.published(self) -> Release? { @truth.archive.release?.release }

pub fn Outcome.verdict(self, client: Str) -> Verdict { @truth.judge(@world.clients[client]) }

pub fn Outcome.trusted_by(self, client: Str) -> Release? {
  @world.clients[client].verifier.trusted_release(@plan.end)
}

pub fn Outcome.expect_clients_up_to_date(self) {
  for name, _ in @world.clients { expect @verdict(name) == :up_to_date }
}

// This is written out from README.md, and not shared with the simulator, so that tests check it.
pub fn ticks_per_retry(delay: Int) -> Int { 2 * delay + 1 }
