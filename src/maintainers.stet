// A maintainer's node. It votes on and endorses what sitting members ask for, and drives its own
// proposals and releases, and whatever it has endorsed. Anything that goes unanswered is sent again
// on the next timer.
//
// A release takes two rounds: a threshold clears it, and then a threshold endorses it. Nobody who
// has endorsed a successor does either, so once a handover is complete, the old roster clears
// nothing. The next roster only inherits a release that was cleared. If releases expire, the
// sitting members endorse the newest one again in each period.
import ./agreement { Campaign, Reply, Seat, Voter }
import ./archives { Archive }
import ./bundles { Bundle, SignedRelease }
import ./chains { Chain, Handover, follows }
import ./endorsements { Endorsement, Release, SigningKey, Statement, approves, tally }
import ./facts { Fact, bundle_tells, business_tells, is_at_most, tells }
import ./messages { Business, Message, Outgoing, to_each, to_one }
import ./petitions { Petition }
import ./rosters { Lineup, Name, Roster }
import ./schedules { Schedule }
import ./signers { Signer }

// The work that's in progress under one roster. It starts afresh when the next one takes over.
type Term {
  voter: Voter = Voter(),
  campaign: Campaign? = none,
  succession: Petition? = none,
  clearance: Petition? = none,
  releases: List<Petition> = [],  // for one release, with up to two dates, the earlier first

  // The newest release that a member has asked it to clear. This lapses with the term.
  asked: Release? = none,

  // The newest cleared release. Clients may have it, even if no maintainer who's online does.
  owed: Release? = none,

  // It has heard of a newer one of those since its last timer. Whoever is collecting for that gets
  // a timer to finish, or every member would collect for every release.
  is_giving_way: Bool = false,
}

pub type Maintainer {
  pub readonly signer: Signer,
  peers: List<Name>,
  pub readonly schedule: Schedule,
  timers: Int = 0,
  pub readonly archive: Archive,
  term: Term = Term {},
  pub readonly proposal: Lineup? = none,
  proposed_at: Size = 0,
  own_release: Release? = none,
  pub readonly published: Set<Release> = Set(),  // every release that its archive has held
  past_terms: ProofOnly<SpecMap<Int, Term>> = proof_only(SpecMap<Int, Term>()),  // by roster number
  clearances: ProofOnly<List<Petition>> = proof_only([]),  // those that it has completed
}
  // Each campaign is its own, and counts the members of the roster that it was started under.
  claim @term.is_under(@archive.chain.latest(), @signer.name())
  claim every number: Int {
    if @past_terms.get(number) is some(term) {
      1 <= number < @archive.chain.steps.size
        and term.is_under(@archive.chain.steps[number - 1].roster, @signer.name())
        and not is_below(term.owed, @archive.chain.steps[number - 1].owed)
    }
  }

  // It only campaigns for its pending proposal, and only `propose` gives it one. So one that it has
  // withdrawn is never put to a later roster.
  claim if @term.campaign is some(campaign) { campaign.proposal == @proposal }
  claim every method except [propose] { @proposal is none or @proposal == old @proposal }

  // Its proposal ends just when that lineup succeeds a roster that it sat on, however it hears. Of
  // the handovers from before the proposal, only the first that it missed can count.
  claim every method except [propose, withdraw] {
    (steps, known) = (@archive.chain.steps, old @archive.chain.steps.size)
    is_done = any at in known..steps.size {
      steps[at - 1].roster.has(@signer.name())
        and steps[at].roster.lineup == old @proposal
        and (at == known or steps[at].completed_at >= old @proposed_at)
    }

    @proposal == if is_done { none } else { old @proposal }
  }

  // It only collects endorsements for a successor that it has decided on, or has endorsed.
  claim if @term.succession is some(petition) {
    petition.statement is :succession(outgoing, incoming)
      and outgoing == @archive.chain.latest()
      and incoming.number == @archive.chain.steps.size + 1
      and (@term.campaign?.decision() == incoming.lineup or @signer.is_bound_to(incoming))
  }

  claim if @term.clearance is some(petition) { petition.statement is :clearance(_) }

  // It owes, and collects for, nothing lower than its roster inherited.
  claim not is_below(@term.owed, @inherited())
  claim every petition in @term.releases {
    petition.statement is :release(release, _, _) and not is_below(release, @inherited())
  }

  // It owes as much as it has endorsed under its latest roster.
  claim every release: Release {
    every number: Int {
      if @signer.has_backed(release, number) and number >= @archive.chain.steps.size {
        number == @archive.chain.steps.size and not is_below(@term.owed, release)
      }
    }
  }

  // So it gives no new date to a release once it has endorsed a higher one.
  claim if @schedule is :expiring(_) { @signer.never_went_back() }

  // A release only counts as published once it's in the archive, which checks its endorsements.
  claim if @archive.release is some(signed) { @published.has(signed.release) }
  claim every method {
    every release in @published {
      (old @published).has(release) or @archive.release?.release == release
    }
  }

  claim every method { @continues(old self) }
  claim every method {
    every fact: Fact {
      if (old self).vouches_for(fact) { @vouches_for(fact) }
    }
  }

  // It only comes to rely on what it's told. The methods that hear a message have their own claims.
  claim every method except [receive, do_business, endorse, count_reply, collect, announce, learn] {
    every fact: Fact {
      if @relies_on(fact) { (old self).believes(fact) }
    }
  }

spec fn Term.is_under(self, roster: Roster, name: Name) -> Bool {
  if @campaign is some(campaign) { campaign.is_run_by(name, roster.lineup) }
}

spec fn is_below(one: Release?, other: Release?) -> Bool {
  other is some(release) and is_at_most(one, release.version - 1)
}

spec fn Maintainer.inherited(self) -> Release? {
  @archive.chain.steps[@archive.chain.steps.size - 1].owed
}

spec fn Maintainer.term_under(self, number: Int) -> Term {
  if number == @archive.chain.steps.size { @term } else { @past_terms.get(number) else Term {} }
}

// Its part in the vote under the roster with this number, which may be long over.
pub spec fn Maintainer.seat(self, number: Int) -> Seat {
  term = @term_under(number)
  Seat { name: @signer.name(), voter: term.voter, campaign: term.campaign }
}

// It knows this at first hand.
pub spec fn Maintainer.vouches_for(self, fact: Fact) -> Bool {
  match fact {
    :moved(number, vote) => @seat(number).campaign is some(campaign) and campaign.has_moved(vote)
    :replied(number, voter, reply) =>
      voter == @signer.name() and @seat(number).voter.stands_by(reply)
    :given_up(number, ballot) =>
      @seat(number).campaign is some(campaign) and campaign.has_given_up(ballot)
    :chosen(roster) => {
      roster.number > 1
        and @seat(roster.number - 1).campaign is some(campaign)
        and campaign.decision() == roster.lineup
    }
    :signed_off(number, member, version) => {
      member == @signer.name()
        and @signer.has_endorsed_a_successor_to(number)
        and every release: Release {
          if @signer.has_backed(release, number) { release.version <= version }
        }
    }
    :ceiling(number, version) => {
      1 < number <= @archive.chain.steps.size
        and @past_terms.get(number - 1) is some(term)
        and term.succession is some(petition)
        and approves(
          @archive.chain.steps[number - 2].roster,
          petition.statement,
          petition.endorsements,
        )
        and is_at_most(term.owed, version)
    }
    :cleared(release) => any petition in @clearances {
      any step in @archive.chain.steps {
        approves(step.roster, :clearance(release), petition.endorsements)
      }
    }
  }
}

// It has acted on this, by voting, counting a reply, endorsing, collecting or archiving.
pub spec fn Maintainer.relies_on(self, fact: Fact) -> Bool {
  match fact {
    :moved(number, vote) => @seat(number).voter.has_cast(vote)
    :replied(number, voter, reply) =>
      @seat(number).campaign is some(campaign) and campaign.has_heard(voter, reply)
    :given_up(number, ballot) => @seat(number).voter.disregards(ballot)
    :chosen(roster) => @signer.is_bound_to(roster)
      or (roster.number > 1 and any step in @archive.chain.steps { step.roster == roster })
    :signed_off(number, member, version) => {
      term = @term_under(number)
      is_at_most(term.owed, version)
        and term.succession is some(petition)
        and any given in petition.endorsements { given.signer == member }
    }
    :cleared(release) => {
      @term.owed == release
        or (any petition in @term.releases {
          petition.statement is :release(due, _, _) and due == release
        })
        or @published.has(release)
        or any step in @archive.chain.steps { step.owed == release }
    }
    :ceiling(number, version) => {
      number > 1
        and ((any step in @archive.chain.steps {
          step.roster.number == number and is_at_most(step.owed, version)
        })
          or any release: Release {
            @signer.has_backed(release, number) and release.version <= version
          })
    }
  }
}

pub spec fn Maintainer.believes(self, fact: Fact) -> Bool { @vouches_for(fact) or @relies_on(fact) }

// It believes all that these messages say, and its signer has recorded each endorsement it gives.
// It only backs a release under the roster that it's doing business under, and doesn't clear or
// back one once it has endorsed that roster's successor. It only asks for votes while it has a
// proposal, and never offers a later ballot a vote that it has withdrawn.
pub spec fn Maintainer.means(self, outgoing: [Outgoing]) -> Bool {
  every sent in outgoing {
    (every fact: Fact {
      if tells(@signer.name(), sent.message, fact) { @believes(fact) }
    })
      and (if sent.message is :business(_, :request(:accept(_))) { @proposal is not none })
      and (if sent.message is :business(_, :reply(:promised(ballot, some(vote)))) {
        ballot <= vote.ballot or not (@term.campaign is some(own) and own.has_withdrawn(vote))
      })
      and if sent.message is :business(number, :endorsed(given, _)) {
        given.signer == @signer.name()
          and @signer.has_signed(given.statement)
          and (if given.statement is :release(_, under, _) { under == number })
          and (given.statement is :succession(_, _)
            or not @signer.has_endorsed_a_successor_to(number))
      }
  }
}

// It has kept its signer, with the record of what that has endorsed, its chain and its schedule.
pub spec fn Maintainer.continues(self, earlier: Maintainer) -> Bool {
  @signer.continues(earlier.signer)
    and @archive.chain.continues(earlier.archive.chain)
    and @schedule == earlier.schedule
}

pub fn Maintainer.new(
  take key: SigningKey,
  founders: Lineup,
  maintainers: [Name],
  schedule: Schedule,
) -> Maintainer {
  claim result.signer.name() == (old key).owner and result.archive.chain.starts_with(founders)
  claim result.schedule == schedule
  claim every fact: Fact { not result.relies_on(fact) }

  peers = maintainers.filter(name => name != key.owner)
  Maintainer { signer: Signer(key), peers, schedule, archive: Archive(founders) }
}

// Replaces any proposal that's still pending. It waits until this node is on the latest roster.
pub fn Maintainer.propose(edit self, now: Size, lineup: Lineup) {
  @proposal = lineup
  @proposed_at = now
  if edit @term.campaign is some(campaign) { campaign.replace_proposal(lineup) }
}

// Drops any pending proposal. A successor that's already chosen is still seen through, since those
// who have endorsed it can't endorse another.
pub fn Maintainer.withdraw(edit self) {
  claim if old @proposal is none { identical(self, old self) }

  // It changes nothing else, such as its work on any release.
  claim identical(self, Maintainer {
    ..old self,
    proposal: none,
    term: Term { ..old @term, campaign: @term.campaign },
  })

  if @proposal is none { return }
  @proposal = none
  if edit @term.campaign is some(campaign) { campaign.withdraw() }
}

// Like a proposal, a release waits until this node is on the latest roster.
pub fn Maintainer.ask_for_release(edit self, release: Release) {
  @own_release = newer(@own_release, release)
}

// Its own highest release, unless the published one is at least as high.
pub fn Maintainer.still_asks_for(self, published: Release?) -> Release? {
  if @own_release is some(release) and is_newer(release, published) { release } else { none }
}

fn newer(held: Release?, offered: Release?) -> Release? {
  if offered is some(release) and is_newer(release, held) { offered } else { held }
}

fn is_newer(release: Release, other: Release?) -> Bool {
  if other is some(held) { release.version > held.version } else { true }
}

pub fn Maintainer.on_timer(edit self, now: Size) -> List<Outgoing> {
  claim @means(result)

  @timers += 1
  if edit @term.campaign is some(campaign) { campaign.on_timer() }
  if @latest().has(@signer.name()) {
    @start_campaign()
    @start_clearance()
    if not @term.is_giving_way or @needs_new_date(@schedule.date_at(now)) { @start_release(now) }
    @term.is_giving_way = false
  }

  @fetch_from_next_peer()
    + @campaign_requests()
    + @petition_requests(@term.succession)
    + @petition_requests(@term.clearance)
    + @release_requests()
}

// A sleeper does no work, but its clock runs on, so the answers that it holds grow old.
pub fn Maintainer.miss_timer(edit self) {
  if edit @term.campaign is some(campaign) { campaign.miss_timer() }
}

pub fn Maintainer.receive(edit self, now: Size, sender: Name, message: Message) -> List<Outgoing> {
  claim @means(result)
  claim every fact: Fact {
    if @relies_on(fact) {
      (old self).relies_on(fact) or @vouches_for(fact) or tells(sender, message, fact)
    }
  }

  match message {
    :fetch(after) => to_one(sender, :update(@archive.bundle(after)))
    :update(bundle) => {
      @learn(bundle)
      []
    }
    :business(number, _) if number < @number() => to_one(sender, :update(@archive.bundle(number)))
    :business(number, _) if number > @number() => to_one(sender, :fetch(@number()))
    :business(_, business) => @do_business(now, sender, business)
    :query(_, _) | :answer(_, _) => []
  }
}

fn Maintainer.latest(self) -> read Roster { @archive.chain.latest() }
fn Maintainer.number(self) -> Size { @archive.chain.steps.size }
fn Maintainer.message(self, take business: Business) -> Message { :business(@number(), business) }

// News can be lost, so each node asks the others in turn for what it has missed.
fn Maintainer.fetch_from_next_peer(self) -> List<Outgoing> {
  if @peers.is_empty() { [] } else { to_one(@peers[@timers % @peers.size], :fetch(@number())) }
}

fn Maintainer.start_campaign(edit self) {
  if @term.campaign is none and @proposal is some(lineup) {
    @term.campaign = Campaign(@signer.name(), @latest().lineup, lineup)
  }
}

fn Maintainer.start_clearance(edit self) {
  due = @clearance_due()
  if @term.clearance?.statement != due { @term.clearance = @petition_to_members(due) }
}

// The oldest unfinished petition stays open beside the present one. If each period started afresh,
// a short one on a lossy network might never finish any.
fn Maintainer.start_release(edit self, now: Size) {
  @term.releases = @term.releases.filter(petition => @is_still_due(petition.statement))
  due = @release_due(@schedule.date_at(now)) else return
  if @term.releases.last()?.statement == due { return }

  @term.releases.truncate(1)
  @term.releases.push(Petition(due, @latest().lineup.members))
}

fn Maintainer.is_still_due(self, statement: Statement) -> Bool {
  statement is :release(_, _, date) and @release_due(date) == statement
}

fn Maintainer.petition_to_members(self, due: Statement?) -> Petition? {
  Petition(try due, @latest().lineup.members)
}

// The newest release that this node or another member asks for, unless one as new was cleared.
fn Maintainer.clearance_due(self) -> Statement? {
  wanted = try if @term.is_giving_way { @own_release } else { newer(@term.asked, @own_release) }
  cleared = newer(@term.owed, @archive.release?.release)
  if is_newer(wanted, cleared) { :clearance(wanted) } else { none }
}

// The release that's owed, if it's the newest, or else one from a past roster or period. That has
// to be renewed, since clients stop trusting it as its backers leave, or when it expires.
fn Maintainer.release_due(self, date: Size) -> Statement? {
  if @term.owed is some(owed) and is_newer(owed, @archive.release?.release) {
    return :release(owed, @number(), date)
  }

  newest = try @archive.release
  is_stale = newest.roster_number < @number() or @needs_new_date(date)
  if is_stale { :release(newest.release, @number(), date) } else { none }
}

fn Maintainer.needs_new_date(self, date: Size) -> Bool {
  @archive.release is some(newest) and newest.date < date
}

fn Maintainer.campaign_requests(self) -> List<Outgoing> {
  claim @means(result)

  campaign = @term.campaign else return []
  campaign.requests().map(((to, request)) => Outgoing { to, message: @message(:request(request)) })
}

fn Maintainer.petition_requests(self, open: Petition?) -> List<Outgoing> {
  claim if open == @term.succession
      or open == @term.clearance
      or (open is some(petition) and @term.releases.has(petition)) {
    @means(result)
  }

  petition = open else return []
  to_each(petition.awaited, @message(:endorse(petition.statement)))
}

fn Maintainer.release_requests(self) -> List<Outgoing> {
  claim @means(result)

  @term.releases.flat_map(petition => @petition_requests(petition))
}

fn Maintainer.do_business(
  edit self,
  now: Size,
  sender: Name,
  business: Business,
) -> List<Outgoing> {
  claim @means(result)
  claim every fact: Fact {
    if @relies_on(fact) {
      (old self).relies_on(fact)
        or @vouches_for(fact)
        or business_tells(sender, (old self).number(), business, fact)
    }
  }

  match business {
    :request(_) | :endorse(_) if not @latest().has(sender) => []
    :request(request) => {
      // A rival may ask before its own campaign has told anyone of a withdrawal.
      if @term.campaign is some(own) {
        @term.voter.hear_of_withdrawal(@signer.name(), own.withdrawn_round)
      }

      reply = @term.voter.answer(request)
      to_one(sender, @message(:reply(reply)))
    }
    :endorse(statement) => @endorse(sender, statement)
    :reply(reply) => @count_reply(sender, reply)
    :endorsed(endorsement, owed) => @collect(now, endorsement, owed)
  }
}

fn Maintainer.endorse(edit self, collector: Name, statement: Statement) -> List<Outgoing> {
  claim @means(result)
  claim every fact: Fact {
    if @relies_on(fact) {
      (old self).believes(fact) or business_tells(collector, @number(), :endorse(statement), fact)
    }
  }

  if not has_a_say(@signer.name(), @latest(), statement) { return [] }

  // A successor that it has endorsed may have taken over without its hearing.
  if statement is not :succession(_, _) and @signer.successor_to(@number()) is not none {
    return []
  }

  // Any threshold has a backer of the newest release, so one who missed it can't renew an older
  // one.
  if @schedule is :expiring(_)
      and statement is :release(release, _, _)
      and @term.owed is some(owed)
      and is_newer(owed, release) {
    return []
  }

  endorsement = @signer.endorse(statement) else return []

  // The collector may vanish when only a mirror has the result, so its endorsers collect too.
  match statement {
    :succession(outgoing, incoming) => {
      is_sitting = outgoing.has(@signer.name())
      if is_sitting and @term.succession is none { @term.succession = @petition_for(incoming) }
    }
    :clearance(release) if is_newer(release, @term.asked) => {
      @term.asked = release
      @term.is_giving_way = true
    }
    :release(release, _, _) if is_newer(release, @term.owed) => {
      @term.owed = release
      @term.is_giving_way = true
    }
    :clearance(_) | :release(_, _, _) => {}
  }

  to_one(collector, @message(:endorsed(endorsement, @term.owed)))
}

fn Maintainer.petition_for(self, successor: Roster) -> Petition {
  Petition(:succession(@latest(), successor), @latest().lineup.members_with(successor.lineup))
}

fn has_a_say(name: Name, latest: Roster, statement: Statement) -> Bool {
  match statement {
    :succession(outgoing, incoming) => {
      is_next_step = outgoing == latest and incoming.number == latest.number + 1
      is_next_step and (outgoing.has(name) or incoming.has(name))
    }
    :clearance(_) => latest.has(name)
    :release(_, roster_number, _) => roster_number == latest.number and latest.has(name)
  }
}

// Endorsements are only asked for once the vote has settled the successor.
fn Maintainer.count_reply(edit self, voter: Name, reply: Reply) -> List<Outgoing> {
  claim @means(result)
  claim every fact: Fact {
    if @relies_on(fact) {
      (old self).believes(fact) or fact == :replied(@number(), voter, reply)
    }
  }

  edit campaign = @term.campaign else return []
  if not campaign.receive(voter, reply) { return [] }
  lineup = campaign.decision() else return @campaign_requests()

  @term.succession = @petition_for(Roster { number: @number() + 1, lineup })
  @petition_requests(@term.succession)
}

fn Maintainer.collect(
  edit self,
  now: Size,
  endorsement: Endorsement,
  owed: Release?,
) -> List<Outgoing> {
  claim @means(result)
  claim every fact: Fact {
    if @relies_on(fact) {
      (old self).relies_on(fact)
        or @vouches_for(fact)
        or business_tells(
          endorsement.signer,
          (old self).number(),
          :endorsed(endorsement, owed),
          fact,
        )
    }
  }

  match endorsement.statement {
    :succession(outgoing, incoming) => {
      edit petition = @term.succession else return []
      if not petition.add(endorsement) { return [] }

      // Any published release has a backer among a handover's outgoing endorsers, who backed it
      // before endorsing the handover. So the newest that they report is at least as new.
      @term.owed = newer(@term.owed, owed)
      endorsements = petition.endorsements
      handover =
        Frozen.of(Handover { roster: incoming, endorsements, owed: @term.owed, completed_at: now })
      @announce(Bundle { handovers: [handover] }, outgoing.lineup.members_with(incoming.lineup))
    }
    :clearance(release) => {
      edit petition = @term.clearance else return []
      if not petition.add(endorsement) { return [] }
      backing = tally(@archive.chain.latest(), petition.statement, petition.endorsements)
      if not backing.is_enough() { return [] }

      @clearances = proof_only(@clearances + [petition])
      @term.clearance = none
      @term.owed = newer(@term.owed, release)
      @start_release(now)
      @release_requests()
    }
    :release(release, roster_number, date) => {
      edit petition =
        @term.releases.first_where(open => open.statement == endorsement.statement) else return []
      if not petition.add(endorsement) { return [] }

      signed = SignedRelease { release, endorsements: petition.endorsements, roster_number, date }
      @announce(Bundle { release: Frozen.of(signed) }, @latest().lineup.members)
    }
  }
}

// It only relies on a bundle that has ended its term, with a valid handover.
spec fn Maintainer.has_learned(self, earlier: Maintainer, bundle: Bundle) -> Bool {
  has_moved_on = @number() > earlier.number()
  (every fact: Fact {
    if @relies_on(fact) {
      earlier.relies_on(fact)
        or ((has_moved_on or bundle.release is not none) and bundle_tells(bundle, fact))
    }
  })
    and if has_moved_on {
      identical(@past_terms.get(earlier.number()), earlier.term)
        and any handover in bundle.handovers { follows(earlier.latest(), handover.value) }
    }
}

// The archive makes the usual checks, so nothing is sent until there are enough endorsements.
fn Maintainer.announce(edit self, news: Bundle, audience: [Name]) -> List<Outgoing> {
  claim every sent in result { sent.message == :update(news) }
  claim @has_learned(old self, news)
  claim if news.release is none and @number() == (old self).number() { result.is_empty() }

  if @learn(news) { to_each(audience, :update(news)) } else { [] }
}

// Returns whether the bundle held anything that's new and valid.
fn Maintainer.learn(edit self, bundle: Bundle) -> ignorable Bool {
  claim @has_learned(old self, bundle)
  claim if bundle.release is none and @number() == (old self).number() { not result }

  known = @number()
  has_news = @archive.absorb(bundle)
  if has_news and @archive.release is some(signed) { @published.add(signed.release) }
  if @archive.chain.steps.size > known {
    // A proposal that lost to a rival stays, and is put to the new roster.
    if @proposal is some(lineup)
        and has_succeeded(@archive.chain, known, @signer.name(), lineup, @proposed_at) {
      @proposal = none
    }

    @past_terms = proof_only(@past_terms.with_entry(known, @term))
    @term = Term { owed: @archive.chain.steps.last()?.owed }
  }

  has_news
}

// Whether the lineup has succeeded one of its proposer's rosters, from number `known` on. Old news
// mustn't cancel a new proposal, so a handover from before it only counts if it was the very next.
fn has_succeeded(
  chain: Chain,
  known: Size,
  proposer: Name,
  lineup: Lineup,
  proposed_at: Size,
) -> Bool {
  for at in known..chain.steps.size {
    (outgoing, handover) = (chain.steps[at - 1].roster, chain.steps[at])
    was_awaited = at == known or handover.completed_at >= proposed_at
    if was_awaited and outgoing.has(proposer) and handover.roster.lineup == lineup { return true }
  }

  false
}
