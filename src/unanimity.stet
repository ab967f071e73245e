// Why the maintainers of a run agree on every roster. This file is all proof.
import ./facts { Fact, tells }
import ./maintainers { Maintainer }
import ./messages { Message }
import ./rosters { Name }

pub spec fn is_vouched_for(team: Map<Name, Maintainer>, fact: Fact) -> Bool {
  any _, maintainer in team { maintainer.vouches_for(fact) }
}

pub spec fn is_true(team: Map<Name, Maintainer>, sender: Name, message: Message) -> Bool {
  every fact: Fact {
    if tells(sender, message, fact) { is_vouched_for(team, fact) }
  }
}

pub spec fn are_well_informed(team: Map<Name, Maintainer>) -> Bool {
  every _, maintainer in team {
    every fact: Fact {
      if maintainer.relies_on(fact) { is_vouched_for(team, fact) }
    }
  }
}
