// Puts into words how far the maintainers got, and what each client accepted and rejected.
import ./audit { Truth, Verdict }
import ./bundles { SignedRelease }
import ./chains { Refusal }
import ./clients { Client }
import ./endorsements { Release, Tally }
import ./rosters { Roster }
import ./simulation { World }
import ./verifiers { Rejection, ReleaseRefusal, Verifier }

pub fn render(world: World, truth: Truth) -> Text {
  var sections: List<Text> = [section("maintainers", maintainer_lines(world, truth))]
  for name, client in world.clients {
    heading = "client {name}: {verdict_text(truth.judge(client))}"
    sections.push(section(heading, client_lines(client, truth)))
  }

  sections.join("\n")
}

fn section(heading: Str, lines: [Text]) -> Text {
  "{heading}\n" + lines.map(line => "  {line}\n").join("")
}

fn maintainer_lines(world: World, truth: Truth) -> List<Text> {
  reached = truth.archive.chain.latest()
  published = truth.archive.release?.release
  var lines: List<Text> = ["reached {roster_text(reached)}"]
  if truth.archive.release is some(signed) {
    lines.push("published {copy_text(signed.value, truth)}")
  }

  // The maintainers never endorse different successors, so any one of them can say which it is.
  for _, maintainer in world.maintainers {
    if maintainer.signer.successor_to(reached.number) is some(successor) {
      lines.push("waiting for {roster_text(successor)}")
      break
    }
  }

  for name, maintainer in world.maintainers {
    if maintainer.proposal is some(lineup) { lines.push("{name} still proposes {lineup}") }
  }

  for name, maintainer in world.maintainers {
    if maintainer.still_asks_for(published) is some(release) {
      lines.push("{name} still asks for {release_text(release)}")
    }
  }

  lines
}

fn verdict_text(verdict: Verdict) -> Text {
  match verdict {
    :up_to_date => "up to date"
    :behind => "behind"
    :expired => "expired"
    :halted => "halted"
    :false_roster(roster) => "DECEIVED into accepting {roster_text(roster)}"
    :false_release(release) => "DECEIVED into trusting {release_text(release)}"
  }
}

fn client_lines(client: Client, truth: Truth) -> List<Text> {
  verifier = client.verifier
  var lines = verifier.chain.steps.map(step => "accepted {roster_text(step.roster)}")
  if verifier.fork is some(fork) {
    lines.push("halted at a fork between {roster_text(fork.one)} and {roster_text(fork.other)}")
  }

  lines.push(trust_line(verifier, truth))
  if client.lapses_by(truth.end) is some(lapses) {
    lines.push("lapses: {lapses.count}, first at {lapses.first}")
  }

  lines + client.rejections.map(rejection_line)
}

fn trust_line(verifier: Verifier, truth: Truth) -> Text {
  signed = verifier.held?.signed else return "trusts no release"
  verb = if verifier.trusted_release(truth.end) is none { "no longer trusts" } else { "trusts" }
  "{verb} {copy_text(signed.value, truth)}"
}

fn copy_text(signed: SignedRelease, truth: Truth) -> Text {
  expiry = truth.schedule.expiry(signed.date) else return release_text(signed.release)
  verb = if truth.schedule.has_expired(signed.date, truth.end) { "expired" } else { "expires" }
  "{release_text(signed.release)}, {verb} at {expiry}"
}

fn rejection_line(rejection: Rejection) -> Text {
  (what, why) = match rejection.rejected {
    :roster(roster, reason) => (roster_text(roster), roster_reason(reason))
    :release(release, reason) => (release_text(release), release_reason(reason))
  }

  "rejected {what} from {rejection.mirror}: {why}"
}

fn roster_reason(reason: Refusal) -> Text {
  match reason {
    :not_newer(latest) => "not newer than roster {latest}"
    :skips(missing) => "skips roster {missing}"
    :too_few_outgoing(tally) => shortfall(tally, "outgoing")
    :too_few_incoming(tally) => shortfall(tally, "incoming")
  }
}

fn release_reason(reason: ReleaseRefusal) -> Text {
  match reason {
    :too_few_backers(tally, []) => shortfall(tally, "current")
    :too_few_backers(tally, departed) => {
      "{shortfall(tally, "current")} (departed: {departed.join(" ")})"
    }
    :needs_roster(number) => "needs roster {number}"
    :expired => "expired"
    :not_newer(accepted) => "not newer than release {accepted}"
    :chain_is_forked => "the chain is forked"
  }
}

fn shortfall(tally: Tally, group: Str) -> Text {
  "has {tally.backers} of the {tally.needed} {group} members needed"
}

fn roster_text(roster: Roster) -> Text { "roster {roster.number} ({roster.lineup})" }
fn release_text(release: Release) -> Text { "release {release.version} ({release.name})" }
