// Compares each client with what the maintainers really did, which only the simulator can see.
import ./archives { Archive }
import ./clients { Client }
import ./endorsements { Release }
import ./rosters { Roster }
import ./scenario { Scenario }
import ./schedules { Schedule }
import ./simulation { World }

pub type Verdict =
  | up_to_date
  | behind
  | expired
  | halted
  | false_roster(Roster)
  | false_release(Release)

pub fn Verdict.is_deceived(self) -> Bool { self is :false_roster(_) | :false_release(_) }

pub type Truth {
  pub readonly archive: Archive,
  releases: Set<Release>,
  pub readonly schedule: Schedule,
  pub readonly end: Size,
}

pub fn Truth.new(plan: Scenario, world: World) -> Truth {
  claim result.end == plan.end

  // The real releases are just those that the maintainers published.
  claim every release: Release {
    result.releases.has(release)
      == any _, maintainer in world.maintainers { maintainer.published.has(release) }
  }

  var archive = Archive(plan.founders), releases = Set<Release>()
  for _, maintainer in world.maintainers {
    invariant every release in releases {
      any _, each in world.maintainers { each.published.has(release) }
    }

    invariant every name, each in world.maintainers {
      _rest.has(name) or every release in each.published { releases.has(release) }
    }

    archive.absorb(maintainer.archive.bundle(archive.chain.steps.size))
    releases.add_all(maintainer.published)
  }

  Truth { archive, releases, schedule: plan.schedule, end: plan.end }
}

// It has accepted a roster that the maintainers didn't, or ever trusted a release that isn't real.
pub spec fn Truth.contradicts(self, client: Client) -> Bool {
  (any at, step in client.verifier.chain.steps {
    @archive.chain.steps.get(at)?.roster != step.roster
  }) or any release in client.ever_trusted { not @releases.has(release) }
}

pub fn Truth.judge(self, client: Client) -> Verdict {
  claim result.is_deceived() == @contradicts(client)
  claim (result is :halted) == (not @contradicts(client) and client.verifier.fork is not none)
  claim (result is :expired)
    == (not @contradicts(client)
      and client.verifier.fork is none
      and client.verifier.has_expired(@end))
  claim (result is :up_to_date)
    == (not @contradicts(client)
      and client.verifier.fork is none
      and not client.verifier.has_expired(@end)
      and client.verifier.chain.steps.size == @archive.chain.steps.size
      and client.verifier.backed_release() == @archive.release?.release)

  verifier = client.verifier
  for at, step in verifier.chain.steps {
    invariant every done in 0..at {
      @archive.chain.steps.get(done)?.roster == verifier.chain.steps[done].roster
    }

    if @archive.chain.steps.get(at)?.roster != step.roster { return :false_roster(step.roster) }
  }

  for release in client.ever_trusted {
    if not @releases.has(release) { return :false_release(release) }
  }

  if verifier.fork is not none { return :halted }
  if verifier.has_expired(@end) { return :expired }
  if verifier.chain.latest() != @archive.chain.latest() { return :behind }
  if verifier.backed_release() == @archive.release?.release { :up_to_date } else { :behind }
}
