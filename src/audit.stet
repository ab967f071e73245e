// Compares each client with what the maintainers really did, which only the simulator can see.
import ./archives { Archive }
import ./clients { Client }
import ./endorsements { Release }
import ./rosters { Roster }
import ./scenario { Scenario }
import ./simulation { World }

pub type Verdict = up_to_date | behind | halted | false_roster(Roster) | false_release(Release)

pub fn Verdict.is_deceived(self) -> Bool { self is :false_roster(_) | :false_release(_) }

pub type Truth { pub readonly archive: Archive, releases: List<Release> }

pub fn Truth.new(plan: Scenario, world: World) -> Truth {
  // The real releases are just those that a maintainer asked for.
  claim every release in result.releases {
    any event in plan.events { event.action is :release(_, asked) and asked == release }
  }

  claim every event in plan.events {
    if event.action is :release(_, asked) { result.releases.has(asked) }
  }

  var archive = Archive(plan.founders)
  for _, maintainer in world.maintainers {
    archive.absorb(maintainer.archive.bundle(archive.chain.steps.size))
  }

  releases = plan.events.filter_map(event => {
    if event.action is :release(_, release) { release } else { none }
  })

  Truth { archive, releases }
}

// It has accepted a roster that the maintainers didn't, or ever trusted a release that isn't real.
pub spec fn Truth.contradicts(self, client: Client) -> Bool {
  (any at, step in client.verifier.chain.steps {
    @archive.chain.steps.get(at)?.roster != step.roster
  }) or any release in client.ever_trusted { not @releases.has(release) }
}

pub fn Truth.judge(self, client: Client) -> Verdict {
  claim result.is_deceived() == @contradicts(client)
  claim (result is :halted) == (not @contradicts(client) and client.verifier.fork is not none)
  claim (result is :up_to_date)
    == (not @contradicts(client)
      and client.verifier.fork is none
      and client.verifier.chain.steps.size == @archive.chain.steps.size
      and client.verifier.trusted_release() == @archive.release?.release)

  verifier = client.verifier
  for at, step in verifier.chain.steps {
    invariant every done in 0..at {
      @archive.chain.steps.get(done)?.roster == verifier.chain.steps[done].roster
    }

    if @archive.chain.steps.get(at)?.roster != step.roster { return :false_roster(step.roster) }
  }

  for release in client.ever_trusted {
    invariant every done in client.ever_trusted { _rest.has(done) or @releases.has(done) }

    if not @releases.has(release) { return :false_release(release) }
  }

  if verifier.fork is not none { return :halted }
  if verifier.chain.latest() != @archive.chain.latest() { return :behind }
  if verifier.trusted_release() == @archive.release?.release { :up_to_date } else { :behind }
}
