// A maintainer's own proposal, and its part in the vote on its roster's successor.
part of maintainers

// Replaces any proposal that's still pending. It waits until this node is on the latest roster.
pub fn Maintainer.propose(edit self, now: Size, lineup: Lineup) {
  claim @has_only_given_up(old self)

  @proposal = lineup
  @proposed_at = now
  edit campaign = @term.campaign else return
  campaign.replace_proposal(lineup)
  campaign.tell_own_voter(edit @term.voter)
}

// Drops any pending proposal. A successor that's already chosen is still seen through, since those
// who have endorsed it can't endorse another.
pub fn Maintainer.withdraw(edit self) {
  claim @has_only_given_up(old self)
  claim if old @proposal is none { identical(self, old self) }

  // It changes nothing else, such as its work on any release, or its votes for anyone else.
  claim @term.voter.only_noted_a_withdrawal(old @term.voter, @signer.name())
  claim identical(self, Maintainer {
    ..old self,
    proposal: none,
    term: Term { ..old @term, campaign: @term.campaign, voter: @term.voter },
  })

  if @proposal is none { return }
  @proposal = none
  edit campaign = @term.campaign else return
  campaign.withdraw()
  campaign.tell_own_voter(edit @term.voter)
}

fn Maintainer.start_campaign(edit self) {
  if @term.campaign is none and @proposal is some(lineup) {
    @term.campaign = Campaign(@signer.name(), @latest().lineup, lineup)
  }
}

fn Maintainer.campaign_requests(self) -> List<Outgoing> {
  claim every sent in result { sent.message is :business(_, :request(_)) }
  claim @is_sincere(result) and @only_seeks_votes_with_a_proposal(result)

  campaign = @term.campaign else return []
  campaign.requests().map(((to, request)) => Outgoing { to, message: @message(:request(request)) })
}

// Endorsements are only asked for once the vote has settled the successor.
fn Maintainer.count_reply(edit self, voter: Name, reply: Reply) -> List<Outgoing> {
  claim @is_sincere(result) and @only_seeks_votes_with_a_proposal(result)
  claim @has_only_heard(old self, voter, :reply(reply))

  edit campaign = @term.campaign else return []
  if not campaign.receive(voter, reply) { return [] }
  lineup = campaign.decision() else return @campaign_requests()

  @term.succession = @petition_for(Roster { number: @number() + 1, lineup })
  @petition_requests(@term.succession)
}

// Whether the lineup has succeeded one of its proposer's rosters, from number `known` on. Old news
// mustn't cancel a new proposal, so a handover from before it only counts if it was the very next.
fn has_succeeded(
  chain: Chain,
  known: Size,
  proposer: Name,
  lineup: Lineup,
  proposed_at: Size,
) -> Bool {
  for at in known..chain.steps.size {
    (outgoing, handover) = (chain.steps[at - 1].roster, chain.steps[at])
    was_awaited = at == known or handover.completed_at >= proposed_at
    if was_awaited and outgoing.has(proposer) and handover.roster.lineup == lineup { return true }
  }

  false
}
