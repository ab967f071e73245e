// Compares each client with what the maintainers really did, which only the simulator can see.
import ./archives { Archive }
import ./clients { Client }
import ./endorsements { Release }
import ./rosters { Roster }
import ./scenario { Scenario }
import ./simulation { World }

pub type Verdict = up_to_date | behind | halted | false_roster(Roster) | false_release(Release)

pub fn Verdict.is_deceived(self) -> Bool { self is :false_roster(_) | :false_release(_) }

pub type Truth { pub readonly archive: Archive, releases: List<Release> }

pub fn Truth.new(plan: Scenario, world: World) -> Truth {
  var archive = Archive(plan.founders)
  for _, maintainer in world.maintainers {
    archive.absorb(maintainer.archive.bundle(archive.chain.steps.size))
  }

  releases = plan.events.filter_map(event => {
    if event.action is :release(_, release) { release } else { none }
  })

  Truth { archive, releases }
}

pub fn Truth.judge(self, client: Client) -> Verdict {
  verifier = client.verifier
  for at, step in verifier.chain.steps {
    if @archive.chain.steps.get(at)?.roster != step.roster { return :false_roster(step.roster) }
  }

  for release in client.ever_trusted {
    if not @releases.has(release) { return :false_release(release) }
  }

  if verifier.fork is not none { return :halted }
  if verifier.chain.latest() != @archive.chain.latest() { return :behind }
  if verifier.trusted_release() == @archive.release?.release { :up_to_date } else { :behind }
}
