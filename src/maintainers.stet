// A maintainer's node. It votes on and endorses what sitting members ask for, and drives its own
// proposals and releases. Whatever goes unanswered is sent again on the next timer.
import ./agreement { Campaign, Reply, Voter }
import ./archives { Archive }
import ./bundles { Bundle, SignedRelease }
import ./chains { Handover }
import ./endorsements { Endorsement, Release, SigningKey, Statement }
import ./messages { Business, Message, Outgoing, to_each, to_one }
import ./petitions { Petition }
import ./rosters { Lineup, Name, Roster }
import ./signers { Signer }

// The work that's in progress under one roster. It starts afresh when the next one takes over.
type Term {
  voter: Voter = Voter(),
  campaign: Campaign? = none,
  succession: Petition? = none,
  release: Petition? = none,
}

pub type Maintainer {
  pub readonly signer: Signer,
  peers: List<Name>,
  timers: Int = 0,
  pub readonly archive: Archive,
  term: Term = Term {},
  pub readonly proposal: Lineup? = none,
  own_release: Release? = none,
}
  claim every method { @continues(old self) }

// It has kept its signer, with the record of what that has endorsed, and its chain.
pub spec fn Maintainer.continues(self, earlier: Maintainer) -> Bool {
  @signer.continues(earlier.signer) and @archive.chain.continues(earlier.archive.chain)
}

pub fn Maintainer.new(take key: SigningKey, founders: Lineup, maintainers: [Name]) -> Maintainer {
  claim result.signer.name() == (old key).owner and result.archive.chain.starts_with(founders)

  peers = maintainers.filter(name => name != key.owner)
  Maintainer { signer: Signer(key), peers, archive: Archive(founders) }
}

// Replaces any proposal that's still pending. It waits until this node is on the latest roster.
pub fn Maintainer.propose(edit self, lineup: Lineup) {
  @proposal = lineup
  if edit @term.campaign is some(campaign) { campaign.replace_proposal(lineup) }
}

// Like a proposal, a release waits until this node is on the latest roster.
pub fn Maintainer.publish(edit self, release: Release) {
  if is_newer(release, @own_release) { @own_release = release }
}

fn is_newer(release: Release, other: Release?) -> Bool {
  if other is some(held) { release.version > held.version } else { true }
}

pub fn Maintainer.on_timer(edit self) -> List<Outgoing> {
  @timers += 1
  if edit @term.campaign is some(campaign) { campaign.on_timer() }
  if @latest().has(@signer.name()) {
    @start_campaign()
    @start_release()
  }

  @fetch_from_next_peer()
    + @campaign_requests()
    + @petition_requests(@term.succession)
    + @petition_requests(@term.release)
}

pub fn Maintainer.receive(edit self, sender: Name, message: Message) -> List<Outgoing> {
  // Each endorsement that it gives is on its signer's record.
  claim every sent in result {
    if sent.message is :business(_, :endorsed(given)) {
      given.signer == @signer.name() and @signer.has_signed(given.statement)
    }
  }

  match message {
    :fetch(after) => to_one(sender, :update(@archive.bundle(after)))
    :update(bundle) => {
      @learn(bundle)
      []
    }
    :business(number, _) if number < @number() => to_one(sender, :update(@archive.bundle(number)))
    :business(number, _) if number > @number() => to_one(sender, :fetch(@number()))
    :business(_, business) => @do_business(sender, business)
    :query(_, _) | :answer(_, _) => []
  }
}

fn Maintainer.latest(self) -> read Roster { @archive.chain.latest() }
fn Maintainer.number(self) -> Size { @archive.chain.steps.size }
fn Maintainer.message(self, take business: Business) -> Message { :business(@number(), business) }

// News can be lost, so each node asks the others in turn for what it has missed.
fn Maintainer.fetch_from_next_peer(self) -> List<Outgoing> {
  if @peers.is_empty() { [] } else { to_one(@peers[@timers % @peers.size], :fetch(@number())) }
}

fn Maintainer.start_campaign(edit self) {
  if @term.campaign is none and @proposal is some(lineup) {
    @term.campaign = Campaign(@signer.name(), @latest().lineup, lineup)
  }
}

fn Maintainer.start_release(edit self) {
  if @release_due() is some(release) {
    if @term.release?.statement != :release(release) {
      @term.release = Petition(:release(release), @latest().lineup.members)
    }
  } else {
    @term.release = none
  }
}

// This node's own release if it's the newest, or else one from a past roster. That has to be
// renewed, since clients stop trusting it as its backers leave.
fn Maintainer.release_due(self) -> Release? {
  if @own_release is some(own) and is_newer(own, @archive.release?.release) { return own }
  newest = try @archive.release
  if newest.roster_number < @number() { newest.release } else { none }
}

fn Maintainer.campaign_requests(self) -> List<Outgoing> {
  campaign = @term.campaign else return []
  campaign.requests().map(((to, request)) => Outgoing { to, message: @message(:request(request)) })
}

fn Maintainer.petition_requests(self, open: Petition?) -> List<Outgoing> {
  petition = open else return []
  to_each(petition.awaited, @message(:endorse(petition.statement)))
}

fn Maintainer.do_business(edit self, sender: Name, business: Business) -> List<Outgoing> {
  match business {
    :request(_) | :endorse(_) if not @latest().has(sender) => []
    :request(request) => {
      reply = @term.voter.answer(request)
      to_one(sender, @message(:reply(reply)))
    }
    :endorse(statement) => {
      if not has_a_say(@signer.name(), @latest(), statement) { return [] }
      endorsement = @signer.endorse(statement) else return []
      to_one(sender, @message(:endorsed(endorsement)))
    }
    :reply(reply) => @count_reply(sender, reply)
    :endorsed(endorsement) => @collect(endorsement)
  }
}

fn has_a_say(name: Name, latest: Roster, statement: Statement) -> Bool {
  match statement {
    :succession(outgoing, incoming) => {
      is_next_step = outgoing == latest and incoming.number == latest.number + 1
      is_next_step and (outgoing.has(name) or incoming.has(name))
    }
    :release(_) => latest.has(name)
  }
}

// Endorsements are only asked for once the vote has settled the successor.
fn Maintainer.count_reply(edit self, voter: Name, reply: Reply) -> List<Outgoing> {
  edit campaign = @term.campaign else return []
  if not campaign.receive(voter, reply) { return [] }
  lineup = campaign.decision() else return @campaign_requests()

  statement = Statement.succession(@latest(), Roster { number: @number() + 1, lineup })
  @term.succession = Petition(statement, @latest().lineup.members_with(lineup))
  @petition_requests(@term.succession)
}

fn Maintainer.collect(edit self, endorsement: Endorsement) -> List<Outgoing> {
  match endorsement.statement {
    :succession(outgoing, incoming) => {
      edit petition = @term.succession else return []
      if not petition.add(endorsement) { return [] }

      handover = Frozen.of(Handover { roster: incoming, endorsements: petition.endorsements })
      @announce(Bundle { handovers: [handover] }, outgoing.lineup.members_with(incoming.lineup))
    }
    :release(release) => {
      edit petition = @term.release else return []
      if not petition.add(endorsement) { return [] }

      signed = SignedRelease {
        release,
        endorsements: petition.endorsements,
        roster_number: @number(),
      }

      @announce(Bundle { release: Frozen.of(signed) }, @latest().lineup.members)
    }
  }
}

// The archive makes the usual checks, so nothing is sent until there are enough endorsements.
fn Maintainer.announce(edit self, news: Bundle, audience: [Name]) -> List<Outgoing> {
  if @learn(news) { to_each(audience, :update(news)) } else { [] }
}

// Returns whether the bundle held anything that's new and valid.
fn Maintainer.learn(edit self, bundle: Bundle) -> ignorable Bool {
  known = @number()
  has_news = @archive.absorb(bundle)
  if @archive.chain.after(known).first() is some(successor) {
    // A proposal that lost to a rival stays, and is put to the new roster.
    if @term.campaign?.proposal == successor.roster.lineup { @proposal = none }
    @term = Term {}
  }

  has_news
}
