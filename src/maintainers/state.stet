// What a maintainer remembers, and the rules that each of its methods has to keep.
part of maintainers

// The work that's in progress under one roster. It starts afresh when the next one takes over.
type Term {
  voter: Voter = Voter(),
  campaign: Campaign? = none,
  succession: Petition? = none,
  clearance: Petition? = none,
  releases: List<Petition> = [],  // for one release, with up to two dates, the earlier first

  // The newest release that a member has asked it to clear. This lapses with the term.
  asked: Release? = none,

  // The newest cleared release. Clients may have it, even if no maintainer who's online does.
  owed: Release? = none,

  // It has heard of a newer one of those since its last timer. Whoever is collecting for that gets
  // a timer to finish, or every member would collect for every release.
  is_giving_way: Bool = false,
}

pub type Maintainer {
  pub readonly signer: Signer,
  peers: List<Name>,
  pub readonly schedule: Schedule,
  timers: Int = 0,
  pub readonly archive: Archive,
  term: Term = Term {},
  pub readonly proposal: Lineup? = none,
  proposed_at: Size = 0,
  own_release: Release? = none,
  pub readonly published: Set<Release> = Set(),  // every release that its archive has held
  past_terms: ProofOnly<SpecMap<Int, Term>> = proof_only(SpecMap<Int, Term>()),  // by roster number
  clearances: ProofOnly<List<Petition>> = proof_only([]),  // those that it has completed
}
  // Each campaign is its own, and counts the members of the roster that it was started under.
  claim @term.is_under(@archive.chain.latest(), @signer.name())
  claim every number: Int {
    if @past_terms.get(number) is some(term) {
      1 <= number < @archive.chain.steps.size
        and term.is_under(@archive.chain.steps[number - 1].roster, @signer.name())
        and not is_below(term.owed, @archive.chain.steps[number - 1].owed)
    }
  }

  // It only campaigns for its pending proposal, and only `propose` gives it one. So one that it has
  // withdrawn is never put to a later roster.
  claim if @term.campaign is some(campaign) { campaign.proposal == @proposal }
  claim every method except [propose] { @proposal is none or @proposal == old @proposal }

  // Its voter knows of each of its withdrawals at once.
  claim every ballot: Ballot {
    if @term.campaign is some(own) and own.has_withdrawn_from(ballot) {
      @term.voter.disregards(ballot)
    }
  }

  // Its proposal ends just when that lineup succeeds a roster that it sat on, however it hears. Of
  // the handovers from before the proposal, only the first that it missed can count.
  claim every method except [propose, withdraw] {
    (steps, known) = (@archive.chain.steps, old @archive.chain.steps.size)
    is_done = any at in known..steps.size {
      steps[at - 1].roster.has(@signer.name())
        and steps[at].roster.lineup == old @proposal
        and (at == known or steps[at].completed_at >= old @proposed_at)
    }

    @proposal == if is_done { none } else { old @proposal }
  }

  // It only collects endorsements for a successor that it has decided on, or has endorsed.
  claim if @term.succession is some(petition) {
    petition.statement is :succession(outgoing, incoming)
      and outgoing == @archive.chain.latest()
      and incoming.number == @archive.chain.steps.size + 1
      and (@term.campaign?.decision() == incoming.lineup or @signer.is_bound_to(incoming))
  }

  claim if @term.clearance is some(petition) { petition.statement is :clearance(_) }

  // It owes, and collects for, nothing lower than its roster inherited.
  claim not is_below(@term.owed, @inherited())
  claim every petition in @term.releases {
    petition.statement is :release(release, _, _) and not is_below(release, @inherited())
  }

  // It owes as much as it has endorsed under its latest roster.
  claim every release: Release {
    every number: Int {
      if @signer.has_backed(release, number) and number >= @archive.chain.steps.size {
        number == @archive.chain.steps.size and not is_below(@term.owed, release)
      }
    }
  }

  // So it gives no new date to a release once it has endorsed a higher one.
  claim if @schedule is :expiring(_) { @signer.never_went_back() }

  // A release only counts as published once it's in the archive, which checks its endorsements.
  claim if @archive.release is some(signed) { @published.has(signed.release) }
  claim every method {
    every release in @published {
      (old @published).has(release) or @archive.release?.release == release
    }
  }

  claim every method { @continues(old self) }
  claim every method {
    every fact: Fact {
      if (old self).vouches_for(fact) { @vouches_for(fact) }
    }
  }

  // It only comes to rely on what it's told. The methods that can withdraw a proposal or hear a
  // message have their own claims.
  claim every method except [
    propose,
    withdraw,
    receive,
    do_business,
    count_reply,
    endorse_succession,
    collect_succession,
    endorse_clearance,
    collect_clearance,
    endorse_release,
    collect_release,
    announce,
    learn,
  ] {
    every fact: Fact {
      if @relies_on(fact) { (old self).believes(fact) }
    }
  }

spec fn Term.is_under(self, roster: Roster, name: Name) -> Bool {
  if @campaign is some(campaign) { campaign.is_run_by(name, roster.lineup) }
}

spec fn is_below(one: Release?, other: Release?) -> Bool {
  other is some(release) and is_at_most(one, release.version - 1)
}

spec fn Maintainer.inherited(self) -> Release? {
  @archive.chain.steps[@archive.chain.steps.size - 1].owed
}

// It has kept its signer, with the record of what that has endorsed, its chain and its schedule.
pub spec fn Maintainer.continues(self, earlier: Maintainer) -> Bool {
  @signer.continues(earlier.signer)
    and @archive.chain.continues(earlier.archive.chain)
    and @schedule == earlier.schedule
}
