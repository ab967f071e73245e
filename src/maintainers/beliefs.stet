// What a maintainer knows, has acted on and may say. Only claims and proofs use this file.
part of maintainers

spec fn Maintainer.term_under(self, number: Int) -> Term {
  if number == @archive.chain.steps.size { @term } else { @past_terms.get(number) else Term {} }
}

// Its part in the vote under the roster with this number, which may be long over.
pub spec fn Maintainer.seat(self, number: Int) -> Seat {
  term = @term_under(number)
  Seat { name: @signer.name(), voter: term.voter, campaign: term.campaign }
}

// It knows this at first hand.
pub spec fn Maintainer.vouches_for(self, fact: Fact) -> Bool {
  match fact {
    :moved(number, vote) => @seat(number).campaign is some(campaign) and campaign.has_moved(vote)
    :replied(number, voter, reply) =>
      voter == @signer.name() and @seat(number).voter.stands_by(reply)
    :given_up(number, ballot) =>
      @seat(number).campaign is some(campaign) and campaign.has_given_up(ballot)
    :chosen(roster) => {
      roster.number > 1
        and @seat(roster.number - 1).campaign is some(campaign)
        and campaign.decision() == roster.lineup
    }
    :signed_off(number, member, version) => {
      member == @signer.name()
        and @signer.has_endorsed_a_successor_to(number)
        and every release: Release {
          if @signer.has_backed(release, number) { release.version <= version }
        }
    }
    :ceiling(number, version) => {
      1 < number <= @archive.chain.steps.size
        and @past_terms.get(number - 1) is some(term)
        and term.succession is some(petition)
        and approves(
          @archive.chain.steps[number - 2].roster,
          petition.statement,
          petition.endorsements,
        )
        and is_at_most(term.owed, version)
    }
    :cleared(release) => any petition in @clearances {
      any step in @archive.chain.steps {
        approves(step.roster, :clearance(release), petition.endorsements)
      }
    }
  }
}

// It has acted on this, by voting, counting a reply, endorsing, collecting or archiving.
pub spec fn Maintainer.relies_on(self, fact: Fact) -> Bool {
  match fact {
    :moved(number, vote) => @seat(number).voter.has_cast(vote)
    :replied(number, voter, reply) =>
      @seat(number).campaign is some(campaign) and campaign.has_heard(voter, reply)
    :given_up(number, ballot) => @seat(number).voter.disregards(ballot)
    :chosen(roster) => @signer.is_bound_to(roster)
      or (roster.number > 1 and any step in @archive.chain.steps { step.roster == roster })
    :signed_off(number, member, version) => {
      term = @term_under(number)
      is_at_most(term.owed, version)
        and term.succession is some(petition)
        and any given in petition.endorsements { given.signer == member }
    }
    :cleared(release) => {
      @term.owed == release
        or (any petition in @term.releases {
          petition.statement is :release(due, _, _) and due == release
        })
        or @published.has(release)
        or any step in @archive.chain.steps { step.owed == release }
    }
    :ceiling(number, version) => {
      number > 1
        and ((any step in @archive.chain.steps {
          step.roster.number == number and is_at_most(step.owed, version)
        })
          or any release: Release {
            @signer.has_backed(release, number) and release.version <= version
          })
    }
  }
}

pub spec fn Maintainer.believes(self, fact: Fact) -> Bool { @vouches_for(fact) or @relies_on(fact) }

// All that it newly relies on is that its own campaign has given up some ballots.
pub spec fn Maintainer.has_only_given_up(self, earlier: Maintainer) -> Bool {
  every fact: Fact {
    if @relies_on(fact) {
      earlier.believes(fact) or (fact is :given_up(_, _) and @vouches_for(fact))
    }
  }
}

// It relies on nothing but what it believed before, and what this business says.
spec fn Maintainer.has_only_heard(
  self,
  earlier: Maintainer,
  sender: Name,
  business: Business,
) -> Bool {
  every fact: Fact {
    if @relies_on(fact) {
      earlier.believes(fact) or business_tells(sender, @number(), business, fact)
    }
  }
}

// What this business says is all that it newly relies on without knowing it at first hand.
spec fn Maintainer.assumes_only(
  self,
  earlier: Maintainer,
  sender: Name,
  business: Business,
) -> Bool {
  every fact: Fact {
    if @relies_on(fact) {
      earlier.relies_on(fact)
        or @vouches_for(fact)
        or business_tells(sender, earlier.number(), business, fact)
    }
  }
}

// It only relies on a bundle that has ended its term, with a valid handover.
spec fn Maintainer.has_learned(self, earlier: Maintainer, bundle: Bundle) -> Bool {
  has_moved_on = @number() > earlier.number()
  (every fact: Fact {
    if @relies_on(fact) {
      earlier.relies_on(fact)
        or ((has_moved_on or bundle.release is not none) and bundle_tells(bundle, fact))
    }
  })
    and if has_moved_on {
      identical(@past_terms.get(earlier.number()), earlier.term)
        and any handover in bundle.handovers { follows(earlier.latest(), handover.value) }
    }
}

// It believes everything that these messages say.
pub spec fn Maintainer.is_sincere(self, outgoing: [Outgoing]) -> Bool {
  every sent in outgoing {
    every fact: Fact {
      if tells(@signer.name(), sent.message, fact) { @believes(fact) }
    }
  }
}

pub spec fn Maintainer.only_seeks_votes_with_a_proposal(self, outgoing: [Outgoing]) -> Bool {
  every sent in outgoing {
    if sent.message is :business(_, :request(:accept(_))) { @proposal is not none }
  }
}

// No promise to a later ballot reports a vote that it has withdrawn.
pub spec fn Maintainer.offers_no_withdrawn_vote(self, outgoing: [Outgoing]) -> Bool {
  every sent in outgoing {
    if sent.message is :business(_, :reply(:promised(ballot, some(vote)))) {
      ballot <= vote.ballot or not (@term.campaign is some(own) and own.has_withdrawn(vote))
    }
  }
}

// Each endorsement that it gives is its own, and its signer has recorded it.
pub spec fn Maintainer.endorses_on_the_record(self, outgoing: [Outgoing]) -> Bool {
  every sent in outgoing {
    if sent.message is :business(_, :endorsed(given, _)) {
      given.signer == @signer.name() and @signer.has_signed(given.statement)
    }
  }
}

// It only backs a release under the roster that it's doing business under, and doesn't clear or
// back one once it has endorsed that roster's successor.
pub spec fn Maintainer.only_backs_releases_in_office(self, outgoing: [Outgoing]) -> Bool {
  every sent in outgoing {
    if sent.message is :business(number, :endorsed(given, _)) {
      (if given.statement is :release(_, under, _) { under == number })
        and (given.statement is :succession(_, _)
          or not @signer.has_endorsed_a_successor_to(number))
    }
  }
}
