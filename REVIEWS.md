# Reviews

Bugs 1 to 4 below have since been fixed, and so has the gap for a machine that loses its link in mid-poll.
The owner has decided that the other gaps stay as limits.

## 2027-01-08, at a29af2f

Read the code and its claims, and ran the built program on:

- 20,000 random scenarios of proposals, withdrawals, releases, outages, loss and lies, each ending in
  a calm. Every client caught up, and no sitting member was left with anything pending.
- 15,000 more in which one or two maintainers never return (see the last gap below), and 6,000 in
  which everyone withdraws, after which a fresh proposal was always the very next roster.
- Equal proposals and withdrawals at each tick of a handover, and the gaps listed below.
- Odd input: a byte-order mark, CRLF, keywords as names, a mirror listed twice, and numbers near 2^56.
- Large input: 8,000 handovers (4 s), a handover of 400 members (7 s) and 10 million ticks (7 s).

### Bug 1: a maintainer who has withdrawn still hands a rival her own vote, and the lineup takes over

    maintainers bo ann cy dee eve fay
    founders 2 of ann bo cy
    at 10 ann proposes 2 of cy dee eve
    at 15 bo sleeps
    at 15 cy sleeps
    at 20 ann sleeps
    at 50 ann withdraws
    at 60 bo wakes
    at 70 bo proposes 1 of bo
    at 80 bo withdraws
    at 90 bo proposes 2 of ann bo fay
    at 3000 ann wakes
    end 4000

**Right:** `reached roster 2 (2 of ann bo fay)`. TICKET.md says that a withdrawn proposal doesn't take
over, even if she withdrew it in her sleep, and that the others carry on as if she hadn't proposed it.
That's the report without her proposal, and also with `ann` declared before `bo`.

**Got:** `reached roster 2 (2 of cy dee eve)` and `bo still proposes 2 of ann bo fay`. The lineup that
she withdrew 2,950 ticks earlier unseats them both. If dee and eve have left by then, the chain waits
for them for good, and the release expires.

NOTES.md's "a rival who finds those votes first" can be read to allow this, but its reason doesn't
apply. The lineup was never chosen, its only vote was ann's own, and bo could only learn of it from
ann, after she had withdrawn. Neither rule 4 nor rule 7 is at stake.

### Bug 2: a sitting member's proposal isn't always done when its lineup takes over, and can undo a later handover

    maintainers ann bo cy dee eve fay
    founders 2 of ann bo cy
    network delay 2
    at 0 bo sleeps
    at 5 bo proposes 2 of cy dee eve
    at 10 ann proposes 2 of cy dee eve
    at 21 bo wakes
    at 3000 cy proposes 2 of bo cy fay
    end 4000

**Right:** `reached roster 3 (2 of bo cy fay)`. bo proposed while he sat on roster 1, and roster 2 has
that very lineup. NOTES.md says that the proposal is then done, and README.md's last limit agrees.
That's the report if he wakes at any other tick from 14 to 29.

**Got:** `reached roster 4 (2 of cy dee eve)`. His proposal stays pending (`end 2000` shows
`bo still proposes 2 of cy dee eve` under that same roster), and undoes cy's handover as soon as he's
seated again. If both propose `2 of bo cy dee`, that lineup becomes roster 2 and then roster 3, and
with `network delay 10` it does so for any waking from 50 to 61.

### Known gaps that could hurt a user, for the owner to decide

Each is named in README.md or NOTES.md, or follows from a rule there, and was seen in a run. The
founders are `2 of ann bo cy`, and "ann's proposal" is `at 10 ann proposes 2 of cy dee eve`.

- **A withdrawal after the choice does nothing, and isn't reported as too late.** After ann's proposal,
  dee and eve sleep at 15, she withdraws at 50, and dee wakes at 3000. The release lapses meanwhile,
  and then the lineup takes over, much as in the ticket's own story.
- **A withdrawn lineup can block the chain for good.** After ann's proposal, she sleeps at 16, dee and
  eve leave at 20, and she withdraws at 50. When bo proposes another lineup at 300, hers is chosen
  without its newcomers. Nothing is renewed again, and the client ends `expired`.
- **An outsider's proposal outlives its own success.** If fay proposes the same lineup as ann at 5, it
  stays pending once that takes over. When a handover seats her at 3000, she undoes it at once.
- **A returning maintainer's proposal can vanish without a word,** if it equals the first handover that
  it missed, though the chain has moved on.
- **A forged release keeps out the real one even after it has expired.** A thief with the sitting ann's
  and bo's keys serves version 2 and goes away. The client then trusts nothing, and rejects each
  renewal of version 1 as `not newer`.
- **Departed members' keys can ruin a long-offline client for good.** With ann's and bo's keys, stolen
  after they left, `usurp` halts a client that also hears an honest mirror. If that mirror is down for
  the first 40 ticks, the client takes the forged roster and never recovers.
- **One dead mirror starves a machine that's only awake briefly.** Awake for 20 ticks in each 100, it
  never takes a release, though its other mirror always answers.
- **A handover that only a mirror has heard of** leaves that mirror's clients trusting nothing, while
  too few of the old roster are online.
- **A chosen handover can stall with enough of both rosters online.** After ann's proposal, bo and cy
  sleep from 17 to 100, and ann leaves at 18. The report says `waiting for roster 2` to the end.
  Releases go on, but nobody finishes the handover until a sitting member proposes something.

## 2027-01-08, at a25cee5

The code is as it was in the review above, so its two bugs stand. That review looked mostly at
withdrawals. This one looked at releases, expiry, thefts, replaced proposals, and what a node does with
half-finished work after a long sleep or outage. These found nothing:

- 600 random scenarios, a third of them with thefts, each reported at every tick. The reports kept rules
  8, 9 and 11 to 13, the lapses added up, and no `DECEIVED` was missed or lost.
- 4,000 storms of releases, after which only a bare threshold stays online, some with 50% or 70% loss.
  Also 15,000 storms of handovers that leave only a threshold of the last two rosters. Releases were
  always published, and clients caught up where the lifetime allowed.
- 6,000 scenarios each against the builds from before withdrawal and before expiry, and with idle
  withdrawals added. Every report was the same.
- A scenario cut short at each byte, given twice, or read through a link or a pipe. The report as input,
  a full disk, extreme seeds, and names in other scripts or with control characters.
- Large input: 10,000 clients (2 s), 50,000 releases (1 s), and ten renewals by 200 members (3 s). The
  slowest was a client with 400 mirrors, at 11 s for 1,000 ticks. With 200 it takes 2 s.

### Bug 3: if a proposer sleeps, answers that are 3,000 ticks apart get a roster chosen, and block the chain for good

    maintainers ann bo cy dee eve
    founders 2 of ann bo cy
    releases renew every 100 and last 250
    mirror hub
    client laptop uses hub
    at 0 bo releases 1 alder
    at 0 eve sleeps
    at 10 ann proposes 2 of dee eve
    at 15 ann sleeps
    at 20 dee sleeps
    at 2000 eve wakes
    at 3000 ann wakes
    at 3100 bo proposes 2 of ann bo
    end 9000

**Right:** `reached roster 2 (2 of ann bo)`, with the laptop `up to date`. NOTES.md says that a proposal
only goes to a vote once a threshold of its members have answered within two retries, and that otherwise
they're all asked again. dee answers at 13 and leaves for good, and eve answers after 3000. They're never
online together. That's the report if ann stays awake, or is cut off for those same ticks.

**Got:** `waiting for roster 2 (2 of dee eve)` to the end. Nothing is renewed again, and the laptop ends
`expired`, with all three founders online. It's the same if ann sleeps at any tick from 15 to 18. With
`network delay 10`, ann asleep from 60 and dee from 200, it happened on each of 40 seeds.

README.md's limit on successors who "leave between answering a proposal and endorsing it" doesn't excuse
this. When dee left, only one of the two had answered, and there had been no vote.

### Bug 4: a proposal that was replaced before it had any vote still takes over

    maintainers ann bo cy dee eve fay
    founders 2 of ann bo cy
    at 10 ann proposes 2 of cy dee eve
    at 15 ann sleeps
    at 50 ann proposes 2 of ann bo fay
    at 3000 ann wakes
    end 4000

**Right:** `reached roster 2 (2 of ann bo fay)`. NOTES.md says that a new proposal replaces the pending
one, "though one that already has votes may still win". This one has none, not even ann's own, since her
requests were all lost when she slept. That's the report with `at 50 ann withdraws` before her second
proposal, or if she sleeps at 14.

**Got:** `reached roster 2 (2 of cy dee eve)` and `ann still proposes 2 of ann bo fay`. She wakes and gets
votes for the lineup that she replaced 2,950 ticks earlier, and it unseats her. If dee and eve leave at 20,
the report says `waiting for roster 2 (2 of cy dee eve)` to the end.

### More known gaps that could hurt a user, for the owner to decide

Each follows from a rule in NOTES.md, and was seen in a run. The founders are `2 of ann bo cy`.

- **A machine that loses its own link in mid-poll can be deceived, though its honest mirror never fails.**
  The eight retries run out while it's cut off, and the thief is heard alone. With `network delay 3`, a
  `backdoor` mirror has the departed ann's and bo's keys, and the laptop wakes at 210 and is cut off from
  214 to 400. It's `DECEIVED` on 25 of 100 seeds, and on none if it sleeps for those ticks.
- **Newcomers who miss the news of their handover can't get it from a mirror.** ann proposes `2 of dee eve`
  at 10, those two are cut off from 19 to 500, and the founders retire at 500. The whole new roster is then
  online, and the mirror and the client have the handover, but the client never trusts a release again.
  Even if the founders stay, and the cut lasts one tick, it trusts nothing for about 600 ticks when 200
  more maintainers are declared.
- **A removed maintainer's release waits for his next seat, and nobody can cancel it.** bo is removed, asks
  for `9 rogue` at 100, and is seated again at 3000. It's published at once.
- **A release below the published version vanishes without a word.** After that `9 rogue`, cy asks for
  `2 fix`. It's never published, and the report doesn't mention it.
