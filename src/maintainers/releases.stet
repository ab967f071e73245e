// The second round of a release, in which a threshold of the sitting members endorses it. They
// repeat this round to renew the newest release under a new roster, or in a new period.
part of maintainers

// The oldest unfinished petition stays open beside the present one. If each period started afresh,
// a short one on a lossy network might never finish any.
fn Maintainer.start_release(edit self, now: Size) {
  @term.releases = @term.releases.filter(petition => @is_still_due(petition.statement))
  due = @release_due(@schedule.date_at(now)) else return
  if @term.releases.last()?.statement == due { return }

  @term.releases.truncate(1)
  @term.releases.push(Petition(due, @latest().lineup.members))
}

fn Maintainer.is_still_due(self, statement: Statement) -> Bool {
  statement is :release(_, _, date) and @release_due(date) == statement
}

// The release that's owed, if it's the newest, or else one from a past roster or period. That has
// to be renewed, since clients stop trusting it as its backers leave, or when it expires.
fn Maintainer.release_due(self, date: Size) -> Statement? {
  if @term.owed is some(owed) and is_newer(owed, @archive.release?.release) {
    return :release(owed, @number(), date)
  }

  newest = try @archive.release
  is_stale = newest.roster_number < @number() or @needs_new_date(date)
  if is_stale { :release(newest.release, @number(), date) } else { none }
}

fn Maintainer.needs_new_date(self, date: Size) -> Bool {
  @archive.release is some(newest) and newest.date < date
}

fn Maintainer.release_requests(self) -> List<Outgoing> {
  claim every sent in result { sent.message is :business(_, :endorse(_)) }
  claim @is_sincere(result)

  @term.releases.flat_map(petition => @petition_requests(petition))
}

// A successor that it has endorsed may have taken over without its hearing.
fn Maintainer.may_back_releases(self) -> Bool {
  @latest().has(@signer.name()) and @signer.successor_to(@number()) is none
}

fn Maintainer.endorse_release(
  edit self,
  collector: Name,
  release: Release,
  roster_number: Int,
  date: Size,
) -> List<Outgoing> {
  claim @is_sincere(result)
  claim @endorses_on_the_record(result) and @only_backs_releases_in_office(result)
  claim @has_only_heard(old self, collector, :endorse(:release(release, roster_number, date)))

  if roster_number != @number() or not @may_back_releases() { return [] }

  // Any threshold has a backer of the newest release, so one who missed it can't renew an older
  // one.
  if @schedule is :expiring(_) and @term.owed is some(owed) and is_newer(owed, release) {
    return []
  }

  endorsement = @signer.endorse(:release(release, roster_number, date)) else return []

  // The collector may vanish when only a mirror has the result, so its endorsers collect too.
  if is_newer(release, @term.owed) {
    @term.owed = release
    @term.is_giving_way = true
  }

  @send_endorsement(collector, endorsement)
}

fn Maintainer.collect_release(
  edit self,
  given: Endorsement,
  release: Release,
  roster_number: Int,
  date: Size,
) -> List<Outgoing> {
  proved require given.statement == :release(release, roster_number, date)
  claim @is_sincere(result)
  claim @assumes_only(old self, given.signer, :endorsed(given, none))

  edit petition =
    @term.releases.first_where(open => open.statement == given.statement) else return []
  if not petition.add(given) { return [] }

  signed = SignedRelease { release, endorsements: petition.endorsements, roster_number, date }
  @announce(Bundle { release: Frozen.of(signed) }, @latest().lineup.members)
}

fn newer(held: Release?, offered: Release?) -> Release? {
  if offered is some(release) and is_newer(release, held) { offered } else { held }
}

fn is_newer(release: Release, other: Release?) -> Bool {
  if other is some(held) { release.version > held.version } else { true }
}
