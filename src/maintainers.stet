// A maintainer's node. It votes on and endorses what sitting members ask for, and drives its own
// proposals and releases, and whatever it has endorsed. Anything that goes unanswered is sent again
// on the next timer.
part maintainers/state, maintainers/beliefs
part maintainers/votes, maintainers/handovers, maintainers/clearances, maintainers/releases

import ./agreement { Ballot, Campaign, Reply, Seat, Voter }
import ./archives { Archive }
import ./bundles { Bundle, SignedRelease }
import ./chains { Chain, Handover, follows }
import ./endorsements { Endorsement, Release, SigningKey, Statement, approves, tally }
import ./facts { Fact, bundle_tells, business_tells, is_at_most, tells }
import ./messages { Business, Message, Outgoing, to_each, to_one }
import ./petitions { Petition }
import ./rosters { Lineup, Name, Roster }
import ./schedules { Schedule }
import ./signers { Signer }

pub fn Maintainer.new(
  take key: SigningKey,
  founders: Lineup,
  maintainers: [Name],
  schedule: Schedule,
) -> Maintainer {
  claim result.signer.name() == (old key).owner and result.archive.chain.starts_with(founders)
  claim result.schedule == schedule
  claim every fact: Fact { not result.relies_on(fact) }

  peers = maintainers.filter(name => name != key.owner)
  Maintainer { signer: Signer(key), peers, schedule, archive: Archive(founders) }
}

pub fn Maintainer.on_timer(edit self, now: Size) -> List<Outgoing> {
  claim @is_sincere(result)
  claim @only_seeks_votes_with_a_proposal(result) and @offers_no_withdrawn_vote(result)
  claim @endorses_on_the_record(result) and @only_backs_releases_in_office(result)

  @timers += 1
  if edit @term.campaign is some(campaign) { campaign.on_timer() }
  if @latest().has(@signer.name()) {
    @start_campaign()
    @start_clearance()
    if not @term.is_giving_way or @needs_new_date(@schedule.date_at(now)) { @start_release(now) }
    @term.is_giving_way = false
  }

  @fetch_from_next_peer()
    + @campaign_requests()
    + @petition_requests(@term.succession)
    + @petition_requests(@term.clearance)
    + @release_requests()
}

// A sleeper does no work, but its clock runs on, so the answers that it holds grow old.
pub fn Maintainer.miss_timer(edit self) {
  if edit @term.campaign is some(campaign) { campaign.age_promises() }
}

pub fn Maintainer.receive(edit self, now: Size, sender: Name, message: Message) -> List<Outgoing> {
  claim @is_sincere(result)
  claim @only_seeks_votes_with_a_proposal(result) and @offers_no_withdrawn_vote(result)
  claim @endorses_on_the_record(result) and @only_backs_releases_in_office(result)
  claim every fact: Fact {
    if @relies_on(fact) {
      (old self).relies_on(fact) or @vouches_for(fact) or tells(sender, message, fact)
    }
  }

  match message {
    :fetch(after) => to_one(sender, :update(@archive.bundle(after)))
    :update(bundle) => {
      @learn(bundle)
      []
    }
    :business(number, _) if number < @number() => to_one(sender, :update(@archive.bundle(number)))
    :business(number, _) if number > @number() => to_one(sender, :fetch(@number()))
    :business(_, business) => @do_business(now, sender, business)
    :query(_, _) | :answer(_, _) => []
  }
}

fn Maintainer.latest(self) -> read Roster { @archive.chain.latest() }
fn Maintainer.number(self) -> Size { @archive.chain.steps.size }
fn Maintainer.message(self, take business: Business) -> Message { :business(@number(), business) }

// News can be lost, so each node asks the others in turn for what it has missed.
fn Maintainer.fetch_from_next_peer(self) -> List<Outgoing> {
  if @peers.is_empty() { [] } else { to_one(@peers[@timers % @peers.size], :fetch(@number())) }
}

fn Maintainer.petition_requests(self, open: Petition?) -> List<Outgoing> {
  claim every sent in result { sent.message is :business(_, :endorse(_)) }
  claim if open == @term.succession
      or open == @term.clearance
      or (open is some(petition) and @term.releases.has(petition)) {
    @is_sincere(result)
  }

  petition = open else return []
  to_each(petition.awaited, @message(:endorse(petition.statement)))
}

fn Maintainer.do_business(
  edit self,
  now: Size,
  sender: Name,
  business: Business,
) -> List<Outgoing> {
  claim @is_sincere(result)
  claim @only_seeks_votes_with_a_proposal(result) and @offers_no_withdrawn_vote(result)
  claim @endorses_on_the_record(result) and @only_backs_releases_in_office(result)
  claim @assumes_only(old self, sender, business)

  match business {
    :request(_) | :endorse(_) if not @latest().has(sender) => []
    :request(request) => {
      reply = @term.voter.answer(request)
      to_one(sender, @message(:reply(reply)))
    }
    :reply(reply) => @count_reply(sender, reply)
    :endorse(:succession(outgoing, incoming)) => @endorse_succession(sender, outgoing, incoming)
    :endorse(:clearance(release)) => @endorse_clearance(sender, release)
    :endorse(:release(release, under, date)) => @endorse_release(sender, release, under, date)
    :endorsed(given, owed) => match given.statement {
      :succession(outgoing, incoming) => @collect_succession(now, given, outgoing, incoming, owed)
      :clearance(release) => @collect_clearance(now, given, release)
      :release(release, under, date) => @collect_release(given, release, under, date)
    }
  }
}

fn Maintainer.send_endorsement(self, collector: Name, take given: Endorsement) -> List<Outgoing> {
  to_one(collector, @message(:endorsed(given, @term.owed)))
}

// The archive makes the usual checks, so nothing is sent until there are enough endorsements.
fn Maintainer.announce(edit self, news: Bundle, audience: [Name]) -> List<Outgoing> {
  claim every sent in result { sent.message == :update(news) }
  claim @has_learned(old self, news)
  claim if news.release is none and @number() == (old self).number() { result.is_empty() }

  if @learn(news) { to_each(audience, :update(news)) } else { [] }
}

// Returns whether the bundle held anything that's new and valid.
fn Maintainer.learn(edit self, bundle: Bundle) -> ignorable Bool {
  claim @has_learned(old self, bundle)
  claim if bundle.release is none and @number() == (old self).number() { not result }

  known = @number()
  has_news = @archive.absorb(bundle)
  if has_news and @archive.release is some(signed) { @published.add(signed.release) }
  if @archive.chain.steps.size > known {
    // A proposal that lost to a rival stays, and is put to the new roster.
    if @proposal is some(lineup)
        and has_succeeded(@archive.chain, known, @signer.name(), lineup, @proposed_at) {
      @proposal = none
    }

    @past_terms = proof_only(@past_terms.with_entry(known, @term))
    @term = Term { owed: @archive.chain.steps.last()?.owed }
  }

  has_news
}
