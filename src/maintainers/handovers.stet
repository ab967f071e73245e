// Once the vote has chosen a successor, both its members and the sitting ones endorse the handover.
part of maintainers

fn Maintainer.petition_for(self, successor: Roster) -> Petition {
  Petition(:succession(@latest(), successor), @latest().lineup.members_with(successor.lineup))
}

fn Maintainer.endorse_succession(
  edit self,
  collector: Name,
  outgoing: Roster,
  incoming: Roster,
) -> List<Outgoing> {
  claim @is_sincere(result)
  claim @endorses_on_the_record(result) and @only_backs_releases_in_office(result)
  claim @has_only_heard(old self, collector, :endorse(:succession(outgoing, incoming)))

  is_next_step = outgoing == @latest() and incoming.number == outgoing.number + 1
  is_sitting = outgoing.has(@signer.name())
  if not is_next_step or not (is_sitting or incoming.has(@signer.name())) { return [] }
  endorsement = @signer.endorse(:succession(outgoing, incoming)) else return []

  // The collector may vanish when only a mirror has the result, so its endorsers collect too.
  if is_sitting and @term.succession is none { @term.succession = @petition_for(incoming) }
  @send_endorsement(collector, endorsement)
}

fn Maintainer.collect_succession(
  edit self,
  now: Size,
  given: Endorsement,
  outgoing: Roster,
  incoming: Roster,
  owed: Release?,
) -> List<Outgoing> {
  proved require given.statement == :succession(outgoing, incoming)
  claim @is_sincere(result)
  claim @assumes_only(old self, given.signer, :endorsed(given, owed))

  edit petition = @term.succession else return []
  if not petition.add(given) { return [] }

  // Any published release has a backer among a handover's outgoing endorsers, who backed it before
  // endorsing the handover. So the newest that they report is at least as new.
  @term.owed = newer(@term.owed, owed)
  endorsements = petition.endorsements
  handover =
    Frozen.of(Handover { roster: incoming, endorsements, owed: @term.owed, completed_at: now })
  @announce(Bundle { handovers: [handover] }, outgoing.lineup.members_with(incoming.lineup))
}
