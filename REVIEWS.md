# Reviews

## 2027-01-08, at a29af2f

Read the code and its claims, and ran the built program on:

- 20,000 random scenarios of proposals, withdrawals, releases, outages, loss and lies, each ending in
  a calm. Every client caught up, and no sitting member was left with anything pending.
- 15,000 more in which one or two maintainers never return (see the last gap below), and 6,000 in
  which everyone withdraws, after which a fresh proposal was always the very next roster.
- Equal proposals and withdrawals at each tick of a handover, and the gaps listed below.
- Odd input: a byte-order mark, CRLF, keywords as names, a mirror listed twice, and numbers near 2^56.
- Large input: 8,000 handovers (4 s), a handover of 400 members (7 s) and 10 million ticks (7 s).

### Bug 1: a maintainer who has withdrawn still hands a rival her own vote, and the lineup takes over

    maintainers bo ann cy dee eve fay
    founders 2 of ann bo cy
    at 10 ann proposes 2 of cy dee eve
    at 15 bo sleeps
    at 15 cy sleeps
    at 20 ann sleeps
    at 50 ann withdraws
    at 60 bo wakes
    at 70 bo proposes 1 of bo
    at 80 bo withdraws
    at 90 bo proposes 2 of ann bo fay
    at 3000 ann wakes
    end 4000

**Right:** `reached roster 2 (2 of ann bo fay)`. TICKET.md says that a withdrawn proposal doesn't take
over, even if she withdrew it in her sleep, and that the others carry on as if she hadn't proposed it.
That's the report without her proposal, and also with `ann` declared before `bo`.

**Got:** `reached roster 2 (2 of cy dee eve)` and `bo still proposes 2 of ann bo fay`. The lineup that
she withdrew 2,950 ticks earlier unseats them both. If dee and eve have left by then, the chain waits
for them for good, and the release expires.

NOTES.md's "a rival who finds those votes first" can be read to allow this, but its reason doesn't
apply. The lineup was never chosen, its only vote was ann's own, and bo could only learn of it from
ann, after she had withdrawn. Neither rule 4 nor rule 7 is at stake.

### Bug 2: a sitting member's proposal isn't always done when its lineup takes over, and can undo a later handover

    maintainers ann bo cy dee eve fay
    founders 2 of ann bo cy
    network delay 2
    at 0 bo sleeps
    at 5 bo proposes 2 of cy dee eve
    at 10 ann proposes 2 of cy dee eve
    at 21 bo wakes
    at 3000 cy proposes 2 of bo cy fay
    end 4000

**Right:** `reached roster 3 (2 of bo cy fay)`. bo proposed while he sat on roster 1, and roster 2 has
that very lineup. NOTES.md says that the proposal is then done, and README.md's last limit agrees.
That's the report if he wakes at any other tick from 14 to 29.

**Got:** `reached roster 4 (2 of cy dee eve)`. His proposal stays pending (`end 2000` shows
`bo still proposes 2 of cy dee eve` under that same roster), and undoes cy's handover as soon as he's
seated again. If both propose `2 of bo cy dee`, that lineup becomes roster 2 and then roster 3, and
with `network delay 10` it does so for any waking from 50 to 61.

### Known gaps that could hurt a user, for the owner to decide

Each is named in README.md or NOTES.md, or follows from a rule there, and was seen in a run. The
founders are `2 of ann bo cy`, and "ann's proposal" is `at 10 ann proposes 2 of cy dee eve`.

- **A withdrawal after the choice does nothing, and isn't reported as too late.** After ann's proposal,
  dee and eve sleep at 15, she withdraws at 50, and dee wakes at 3000. The release lapses meanwhile,
  and then the lineup takes over, much as in the ticket's own story.
- **A withdrawn lineup can block the chain for good.** After ann's proposal, she sleeps at 16, dee and
  eve leave at 20, and she withdraws at 50. When bo proposes another lineup at 300, hers is chosen
  without its newcomers. Nothing is renewed again, and the client ends `expired`.
- **An outsider's proposal outlives its own success.** If fay proposes the same lineup as ann at 5, it
  stays pending once that takes over. When a handover seats her at 3000, she undoes it at once.
- **A returning maintainer's proposal can vanish without a word,** if it equals the first handover that
  it missed, though the chain has moved on.
- **A forged release keeps out the real one even after it has expired.** A thief with the sitting ann's
  and bo's keys serves version 2 and goes away. The client then trusts nothing, and rejects each
  renewal of version 1 as `not newer`.
- **Departed members' keys can ruin a long-offline client for good.** With ann's and bo's keys, stolen
  after they left, `usurp` halts a client that also hears an honest mirror. If that mirror is down for
  the first 40 ticks, the client takes the forged roster and never recovers.
- **One dead mirror starves a machine that's only awake briefly.** Awake for 20 ticks in each 100, it
  never takes a release, though its other mirror always answers.
- **A handover that only a mirror has heard of** leaves that mirror's clients trusting nothing, while
  too few of the old roster are online.
- **A chosen handover can stall with enough of both rosters online.** After ann's proposal, bo and cy
  sleep from 17 to 100, and ann leaves at 18. The report says `waiting for roster 2` to the end.
  Releases go on, but nobody finishes the handover until a sitting member proposes something.
