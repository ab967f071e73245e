// Why no roster goes below a version that an earlier one published. This file is all proof.
//
// Clients rely on that, since they let a later roster's release replace any version.
import ./endorsements { Release }
import ./rosters { Lineup, Name, Roster }
import ./unanimity { Team, a_sound_team_is_unanimous, is_sound, is_vouched_for }

// Once a threshold of a roster has endorsed a release under it, nobody has endorsed a lower version
// under a later roster.
pub spec fn never_goes_lower(team: Team) -> Bool {
  every roster: Roster {
    every earlier: Release {
      every number: Int {
        every later: Release {
          if has_approved(team, roster, earlier)
              and number > roster.number
              and anyone_signed(team, later, number) {
            later.version >= earlier.version
          }
        }
      }
    }
  }
}

spec fn anyone_signed(team: Team, release: Release, roster_number: Int) -> Bool {
  any _, maintainer in team { maintainer.signer.has_backed(release, roster_number) }
}

spec fn has_signed(team: Team, name: Name, release: Release, roster_number: Int) -> Bool {
  team.get(name) is some(maintainer) and maintainer.signer.has_backed(release, roster_number)
}

// The roster is on a maintainer's chain, and a threshold of it has endorsed the release under it.
spec fn has_approved(team: Team, roster: Roster, release: Release) -> Bool {
  (any _, maintainer in team {
    any step in maintainer.archive.chain.steps { step.roster == roster }
  })
    and roster.lineup.members.count(name => has_signed(team, name, release, roster.number))
      >= roster.lineup.threshold
}

pub proof fn a_sound_team_never_goes_lower(team: Team, founders: Lineup) {
  require is_sound(team, founders)
  claim never_goes_lower(team)

  prove every roster: Roster {
    every earlier: Release {
      every number: Int {
        every later: Release {
          if has_approved(team, roster, earlier)
              and number > roster.number
              and anyone_signed(team, later, number) {
            later.version >= earlier.version
          }
        }
      }
    }
  } by {
    // Whoever endorsed the later release relied on its roster's ceiling.
    prove any _, maintainer in team { maintainer.relies_on(:ceiling(number, later.version)) }
    a_ceiling_holds(team, founders, roster, earlier, number, later.version)
  }
}

// Each handover's ceiling is as high as the one before, and the first covers the release.
proof fn a_ceiling_holds(
  team: Team,
  founders: Lineup,
  roster: Roster,
  release: Release,
  number: Int,
  version: Int,
) {
  require is_sound(team, founders), has_approved(team, roster, release), roster.number < number
  require is_vouched_for(team, :ceiling(number, version))
  decreases number
  claim release.version <= version

  if team.entry_list().first_where(entry => entry.value.vouches_for(:ceiling(number, version)))
      is some(found) {
    collector = found.value
    if roster.number < number - 1 {
      prove collector.relies_on(:ceiling(number - 1, version))
      a_ceiling_holds(team, founders, roster, release, number - 1, version)
    } else {
      a_sound_team_is_unanimous(team, founders)
      prove collector.archive.chain.steps[number - 2].roster == roster
      prove roster.lineup.members.count(
        name => collector.relies_on(:signed_off(roster.number, name, version))
      ) >= roster.lineup.threshold

      // Someone who endorsed the release also signed off on the handover.
      counts_overlap(
        roster.lineup.members,
        name => has_signed(team, name, release, roster.number),
        name => collector.relies_on(:signed_off(roster.number, name, version)),
      )
    }
  }
}
