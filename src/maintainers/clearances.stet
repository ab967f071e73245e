// The first round of a release, in which a threshold of the sitting members clears it. Nobody who
// has endorsed a successor takes part, so once a handover is complete, the old roster clears
// nothing. The next roster only inherits a release that was cleared.
part of maintainers

// Like a proposal, a release waits until this node is on the latest roster.
pub fn Maintainer.ask_for_release(edit self, release: Release) {
  @own_release = newer(@own_release, release)
}

// Its own highest release, unless the published one is at least as high.
pub fn Maintainer.still_asks_for(self, published: Release?) -> Release? {
  if @own_release is some(release) and is_newer(release, published) { release } else { none }
}

fn Maintainer.start_clearance(edit self) {
  due = @clearance_due()
  if @term.clearance?.statement != due { @term.clearance = @petition_to_members(due) }
}

fn Maintainer.petition_to_members(self, due: Statement?) -> Petition? {
  Petition(try due, @latest().lineup.members)
}

// The newest release that this node or another member asks for, unless one as new was cleared.
fn Maintainer.clearance_due(self) -> Statement? {
  wanted = try if @term.is_giving_way { @own_release } else { newer(@term.asked, @own_release) }
  cleared = newer(@term.owed, @archive.release?.release)
  if is_newer(wanted, cleared) { :clearance(wanted) } else { none }
}

fn Maintainer.endorse_clearance(edit self, collector: Name, release: Release) -> List<Outgoing> {
  claim @is_sincere(result)
  claim @endorses_on_the_record(result) and @only_backs_releases_in_office(result)
  claim @has_only_heard(old self, collector, :endorse(:clearance(release)))

  if not @may_back_releases() { return [] }
  endorsement = @signer.endorse(:clearance(release)) else return []

  // It collects for this too, in case the collector vanishes.
  if is_newer(release, @term.asked) {
    @term.asked = release
    @term.is_giving_way = true
  }

  @send_endorsement(collector, endorsement)
}

fn Maintainer.collect_clearance(
  edit self,
  now: Size,
  given: Endorsement,
  release: Release,
) -> List<Outgoing> {
  proved require given.statement == :clearance(release)
  claim @is_sincere(result)
  claim @assumes_only(old self, given.signer, :endorsed(given, none))

  edit petition = @term.clearance else return []
  if not petition.add(given) { return [] }
  backing = tally(@archive.chain.latest(), petition.statement, petition.endorsements)
  if not backing.is_enough() { return [] }

  @clearances = proof_only(@clearances + [petition])
  @term.clearance = none
  @term.owed = newer(@term.owed, release)
  @start_release(now)
  @release_requests()
}
