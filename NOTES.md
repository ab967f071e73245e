# Notes

## Rules that must always hold
1. My machine never skips a roster, and never returns to an older one.
2. No roster takes over unless enough of both the old and the new members endorsed that very
   handover.
3. Each maintainer counts once toward each threshold.
4. No maintainer endorses two successors to one roster, so the chain can't fork unless keys are
   stolen.
5. My machine trusts a release only while enough of its newest roster back it. One that's backed only
   by departed maintainers is refused.
6. Nobody can make an endorsement without that maintainer's key.
7. Lost messages, rival proposals and mirrors that lie without stolen keys only delay things. With
   enough maintainers online and one honest mirror in reach, my machine catches up if it stays awake
   for a poll, and the mirror brings the release before it expires. Until a handover's newcomers have
   heard of it, that takes enough of both rosters.
8. Once a handover is complete, those whom it removed can't start a release that gets published, until
   they're seated again. It's complete as soon as any maintainer has the endorsements that it needs.
9. Unless keys are stolen, my machine never takes a lower version than it has before, whatever its
   mirrors do. So no roster may publish a lower version than an earlier roster did.
10. If my machine has the whole real chain and hasn't halted, nothing signed with departed keys alone
    keeps it from trusting the newest real release, once that's renewed and a mirror brings it before
    it expires.
11. My machine never trusts an expired release. Nobody can give a release another date without a
    threshold of keys, or shorten my machine's trust in it by replaying an older copy.
12. If releases expire and no keys are stolen, then one lifetime after a higher version is published my
    machine no longer trusts a lower one, whatever its mirrors do, and whichever maintainers missed the
    news.
13. Once I've withdrawn or replaced a proposal in time, or it has succeeded the roster I sat on, it
    causes no further handover. Even if I withdrew it too late, it's never put to a later roster.
    Withdrawing never cancels another maintainer's proposal, or any release.
14. Newcomers' answers that are further apart than the allowance never start a vote, whoever slept.
15. If its honest mirror never fails and no other messages are lost, losing its own link never gets my
    machine deceived by departed keys.

## Other rules

### Proposals
- Maintainer nodes follow the rules, and approve whatever a sitting member asks for. A dishonest
  maintainer is modeled as a mirror that holds their key.
- A proposal only goes to a vote once a threshold of its members have answered it within the
  *allowance*. That's two retries, counting any that its maintainer slept through. If they took longer,
  they're all asked again, with twice the allowance.
- A proposal that loses to a rival is put to the next roster.
- A maintainer can withdraw its pending proposal wherever it is, and propose again afterwards. Proposing
  another lineup withdraws it too, but proposing the same one again doesn't. The maintainer disregards
  its own votes at once, and tells the other sitting members to do so from its next retry online. That's
  only too late in the two cases under README.md's Limits, where rules 4 and 7 win. A lineup that a rival
  has taken up may then win, unless the rival withdraws too.
- Every sitting member who endorses a chosen roster collects endorsements for it too.

### Releases
- Clearing a release takes two more message delays. A renewal needs no clearance.
- A release that's asked for during a handover may wait for its maintainer's next seat.
- A release that a sitting member has heard of may be published without the one who asked for it, after
  one retry's wait. The next roster only inherits it if it was cleared, and always inherits what a
  client may hold.
- Every sitting member collects for a period's renewal, from its first retry in that period. It also
  keeps collecting for the oldest date that it hasn't finished, so a short period can't starve it.
- If releases expire, a member endorses no version below one that it knows its roster has to publish.
- Only the highest version is passed on, and a scenario can't release one version twice.
- A thief signs its release under the newest roster that the asking client knew.

### Clients
- A client rejects a release for the first of these: too few of its newest roster back it, it's under
  a roster that the client hasn't verified (`needs roster 2`), it has expired, or it's not newer.
- A poll's releases are judged from the highest version down.
- Of two copies of one release, a client keeps the one with the later date, whichever rosters they're
  under, and even if its backers have left. Rule 10 makes one exception: a copy whose backers have left
  gives way to one under the newest roster, whatever their dates. A release that the client trusts stays
  under the latest roster that it was accepted under, whichever copy is kept.
- A client drops the rest of a mirror's handovers at the first bad one. It still judges that
  mirror's release, and asks it again next time.
- A fork doesn't halt a client that has already passed that roster.
- A single tick can be an outage, whether the client is cut off or its mirrors are all asleep. After a
  retry with an outage in it, each mirror that had answered gets eight retries of its own to answer
  again. If it stays silent, its earlier answer is judged with the rest, unless more than eight retries
  in a row had an outage.

### Scenarios and reports
- A new network split replaces the one before it.
- The report lists the maintainers in the order declared. An unpublished release is only listed under
  the one who asked for it.
- Each different rejection is printed once, in the order that they first happened. In one, "departed"
  means on an earlier roster that the client has verified, and not on its newest.
