# Notes

## Open questions
- May a machine know when no mirror can reach it? For now the simulator tells it, even if that's because
  its mirrors are all asleep. Rule 17 can't be kept from messages alone, since a link that only lets a
  thief's quicker answers through looks just like an honest mirror that has died.

## Rules that must always hold
1. My machine never skips a roster, and never returns to an older one.
2. No roster takes over unless enough of both the old and the new members endorsed that very
   handover.
3. Each maintainer counts once toward each threshold.
4. No maintainer endorses two successors to one roster, so the chain can't fork unless keys are
   stolen.
5. My machine trusts a release only while enough of its newest roster back it. One that's backed only
   by departed maintainers is refused.
6. Nobody can make an endorsement without that maintainer's key.
7. Lost messages, rival proposals and mirrors that lie without stolen keys only delay things. With
   enough maintainers online and one honest mirror in reach, my machine catches up if it stays awake
   for a poll, and the mirror brings the release before it expires. Until a handover's newcomers have
   heard of it, that takes enough of both rosters.
8. Once a handover is complete, those whom it removed can't start a release that gets published, until
   they're seated again. It's complete as soon as any maintainer has the endorsements that it needs.
9. Unless keys are stolen, my machine never takes a lower version than it has before, whatever its
   mirrors do. So no roster may publish a lower version than an earlier roster did.
10. If my machine has the whole real chain and hasn't halted, nothing signed with departed keys alone
    keeps it from trusting the newest real release, once that's renewed and a mirror brings it before
    it expires.
11. My machine never trusts an expired release, and nobody can give a release another date without a
    threshold of keys.
12. If releases expire and no keys are stolen, then one lifetime after a higher version is published my
    machine no longer trusts a lower one, whatever its mirrors do, and whichever maintainers missed the
    news.
13. No mirror can shorten my machine's trust in a release by replaying an older copy of it.
14. A proposal that I've withdrawn is never put to a later roster.
15. Withdrawing never cancels another maintainer's proposal, or any release.
16. Newcomers' answers that are further apart than the allowance never start a vote, whoever slept.
17. If its honest mirror never fails and no other messages are lost, losing its own link never gets my
    machine deceived by departed keys.
18. Once I've withdrawn or replaced a proposal in time, or it has succeeded the roster I sat on, it
    causes no further handover.

## Other rules
- A threshold is more than half of its roster's members.
- "Departed" means not on the newest roster that the client has verified. Rosters don't expire.
- Maintainer nodes follow the rules, and approve whatever a sitting member asks for. A dishonest
  maintainer is modeled as a mirror that holds their key.
- A proposal or a release waits until its maintainer is on the latest roster.
- Proposing another lineup withdraws the pending proposal first. Proposing the same one again doesn't.
- A proposal that loses to a rival is put to the next roster.
- A maintainer can withdraw its pending proposal wherever it is, and propose again afterwards. With
  nothing pending, that does nothing. The report stops listing the proposal, even if it's too late.
- A maintainer who withdraws stops asking for votes, and disregards any that it has asked for at once.
  It tells the other sitting members to do so from its next retry online.
- A withdrawal or a replacement is too late in just two cases, where rules 4 and 7 win: the proposal was
  already chosen, or a rival learns of a vote for it from someone who doesn't know of the withdrawal.
  That rival takes the lineup up, and it may then win unless the rival withdraws too.
- A proposal is done once its maintainer hears that the lineup succeeded a roster that it sat on, even
  if the chain has since moved on. An outsider's proposal isn't, and still waits for a seat.
- The first handover that a returning maintainer missed counts for that even if it came before the
  proposal. Others that it hears of at the same time only count if they came after.
- A proposal only goes to a vote once a threshold of its members have answered it within two
  retries, counting any that its maintainer slept through. If they took longer, they're all asked
  again, with twice the allowance.
- Once a roster is chosen, the chain waits for its members, with no way out if they never come. Every
  sitting member who endorses it collects endorsements for it too.
- Mirrors get a handover at once, even before its newcomers have it.
- A threshold of the sitting members has to clear a release before any of them endorses it, which
  takes two more message delays. A renewal needs no clearance.
- A member who has endorsed its roster's successor clears and endorses no more releases under that
  roster. So a release that's asked for during a handover may wait for its maintainer's next seat.
- A release that a sitting member has heard of may be published without the one who asked for it, after
  one retry's wait. The next roster only inherits it if it was cleared, and always inherits what a
  client may hold.
- A release's endorsements hold only for the roster that they were given under. A thief signs under
  the newest roster that the asking client knew.
- Every sitting member collects for a period's renewal, from its first retry in that period. It also
  keeps collecting for the oldest date that it hasn't finished, so a short period can't starve it.
- If releases expire, a member endorses no version below one that it knows its roster has to publish.
- Only the highest version is passed on, and a scenario can't release one version twice.
- A client stops trusting a release when too few of its backers remain, until it's renewed. It still
  holds it, to compare others with.
- A client rejects a release for the first of these: too few of its newest roster back it, it's under
  a roster that the client hasn't verified (`needs roster 2`), it has expired, or it's not newer.
- A release under a later roster than the held one's replaces it, whatever its version. Any other has
  to have a higher version, or be the same release. A poll's releases are judged from the highest down.
- A release that a client trusts stays under the latest roster that it was accepted under, even if a
  mirror replays an earlier roster's endorsements of it.
- Of two copies of one release, a client keeps the one with the later date, whichever rosters they're
  under, and even if its backers have left. Rule 10 makes one exception: a copy whose backers have left
  gives way to one under the newest roster, whatever their dates.
- Once one mirror has answered a poll, a silent one gets eight retries. Sleeping drops the poll.
- An outage is any tick on which no mirror can reach a client, whether it's cut off or they're all
  asleep. The client knows of it. A retry with an outage in it is spoiled, and doesn't count.
- After a spoiled retry, each mirror that had answered is asked again, with eight retries of its own.
  If it stays silent, its earlier answer is judged with the rest, unless more than eight retries in a
  row were spoiled.
- If one poll brings two valid successors to a client's latest roster, it halts for good and trusts no
  release. A client that has already passed that roster carries on.
- A client drops the rest of a mirror's handovers at the first bad one. It still judges that
  mirror's release, and asks it again next time.
- The report lists pending proposals, and then unpublished releases, with the maintainers in the order
  declared. A release is only listed under the one who asked for it.
- Each different rejection is printed once, in the order that they first happened.
- A new network split replaces the one before it.
- A client is DECEIVED if it has accepted a roster that the maintainers didn't reach, or has ever
  trusted a release that they didn't publish. One that was only asked for wasn't published. It keeps
  that verdict after it recovers.
