# Following the Maintainer Roster

A simulator of how an operating system's maintainers hand over to their successors, and how a
machine that was offline for years finds out whom to trust.

- **Maintainers** vote on each roster's successor (by Paxos), and only then endorse it, so rival
  proposals can't split their endorsements. A handover needs a threshold of both the old and the new
  members. A threshold clears a release before anyone endorses it, which shows that it was asked for
  before they handed over. Each new roster endorses the newest release again. Sitting members see
  through whatever they've endorsed, even if the one who asked for it leaves. A proposal can be
  withdrawn or replaced until it's chosen, and its votes lapse once everyone who asked for them has
  done so.
- **Mirrors** copy the chain and the newest release. They may lag, lie or hold stolen keys.
- **Clients** start out knowing only the founders. They poll all their mirrors, check every step, and
  then judge releases by the newest roster that they've verified. A release under a later roster
  replaces one under an earlier roster whatever its version, so a handover cures a forged release.
  A poll pauses in an *outage*, when no mirror can reach the client, and they're all asked afresh
  after it.
- **Releases may expire,** if the scenario says so. Their endorsements then carry a date, which is the
  start of the period in which collecting them began, and the sitting members renew the newest release
  in each period. A client trusts one for a lifetime from its date, so a frozen mirror can't keep it on
  an old release for longer than that.

## Running it

    stet build
    tmp/main examples/liars.txt

```text
maintainers
  reached roster 3 (3 of dee eve fay gus)
  published release 2 (birch)

client laptop: up to date
  accepted roster 1 (2 of ann bo cy)
  accepted roster 2 (2 of cy dee eve)
  accepted roster 3 (3 of dee eve fay gus)
  trusts release 2 (birch)
  rejected roster 3 (3 of dee eve fay gus) from skipper: skips roster 2
  rejected roster 2 (2 of cy dee eve) from stripper: has 0 of the 2 incoming members needed
  rejected roster 2 (2 of cy dee eve) from padder: has 1 of the 2 outgoing members needed
  rejected roster 1 (2 of ann bo cy) from rewinder: not newer than roster 1
  rejected release 3 (backdoor) from thief: has 0 of the 3 current members needed (departed: ann bo)
  rejected roster 2 (2 of cy dee eve) from rewinder: not newer than roster 3
```

`--seed N` picks another run, and `-` reads the scenario from standard input. examples/handovers.txt
has a lagging mirror, and examples/stolen-keys.txt shows where the protection ends.

The `maintainers` section also says what's stuck, in this order:

| Line | Meaning |
|-|-|
| `waiting for roster 2 (2 of cy dee eve)` | Someone has endorsed this successor, and it hasn't taken over |
| `ann still proposes 2 of cy dee eve` | Her proposal is pending |
| `bo still asks for release 3 (cedar)` | His highest version is above the published one, or none is published |

Each client's heading is the simulator's own verdict: `up to date`, `behind`, `expired`, `halted` or
`DECEIVED`. The exit code is 1 if a client was deceived, 2 for bad input, 3 if output was lost, and
otherwise 0.

If releases expire, the `published`, `trusts` and `no longer trusts` lines say when. A *lapse* is each
time that a release expired while the client trusted it, even if it was renewed on that very tick.

```text
client kiosk: expired
  accepted roster 1 (2 of ann bo cy)
  no longer trusts release 1 (alder), expired at 250
  lapses: 1, first at 250
  rejected release 1 (alder) from ice: expired
```

## Scenarios

Declare a name before you use it. `#` starts a comment. Time is in ticks, and on a good network a
handover takes about ten message delays.

| Line | Meaning |
|-|-|
| `maintainers ann bo cy dee` | Maintainer nodes, present and future |
| `founders 2 of ann bo cy` | Roster 1. A threshold has to be a majority |
| `releases renew every 100 and last 250` | A period of at least 1, and a longer lifetime. Without this, releases never expire |
| `mirror hub lags 50 lies skip pad` | A mirror. `lags` and `lies` are both optional |
| `client laptop uses hub` | A client, and its mirrors |
| `network delay 3` | A message takes 1 to 3 ticks (1 by default) |
| `network loss 10%` | The chance that it's lost |
| `network repeats 5%` | The chance that it arrives twice |
| `at 0 laptop sleeps` | Any node can go offline. It keeps its state |
| `at 10 ann proposes 2 of bo cy dee` | A maintainer proposes the next roster |
| `at 15 ann withdraws` | A maintainer drops its pending proposal, if it has one |
| `at 20 bo releases 1 alder` | A maintainer asks for a release, by version and name |
| `at 30 hub steals ann` | A mirror gets a copy of these maintainers' keys |
| `at 40 network splits ann hub` | These nodes are cut off from the rest |
| `at 50 network heals` | The split ends |
| `at 60 laptop wakes` | The node comes back |
| `end 200` | The last tick |

A lying mirror picks one of its lies for each answer:

| Lie | The mirror |
|-|-|
| `freeze` | withholds the chain, and serves the first release that it ever served |
| `rewind` | offers an older roster, and that same release |
| `redate` | is `freeze`, with the present period's date on the real endorsements |
| `skip` | leaves out the next handover |
| `tamper` | makes itself the next roster, under the real endorsements |
| `pad` | fills the next handover with copies of one endorsement |
| `strip` | removes the newcomers' endorsements |
| `usurp` | signs a handover to itself and a release, with the keys that it holds |
| `backdoor` | withholds the chain, and signs a release with the keys that it holds |

## What's proved

Of a client, whatever messages arrive:

- Its first roster is the scenario's founders. It never skips a roster, or drops or replaces one
  that it accepted.
- A chain takes a handover exactly when it has the next number, and a threshold of both the old and
  the new members endorsed that very step.
- Each maintainer counts once: fewer people than a threshold can't meet it.
- It only trusts a release that a threshold of its newest roster endorsed, so never one that's
  backed only by those whom it knows to have departed. The release is under a roster that it has
  verified, and only endorsements that were given under that roster, for that date, count.
- It never accepts or trusts a release from one lifetime after its date on.
- A replay can't give its release an earlier date. While its newest roster backs the copy that it holds,
  it keeps the latest date that it's validly offered, until a different release could replace that one.
- Its version only falls when the lower release is under a later roster than a higher one. Its newest
  roster has to have backed each when it came.
- Whatever it held before, once a poll brings an unexpired release that's under its newest roster and
  backed by it, it holds that version or a higher one, unless it has halted.
- It only halts if one poll brings two different valid successors to its latest roster, and it always
  halts if one poll brings two valid chains that disagree. It then accepts and trusts nothing.
- A bad answer can't hide a good one. Unless it halts, a client follows every answer to a poll as far
  as that's valid. It then holds a release as new as any valid, unexpired one on offer: its version is
  as high, or it's under a later roster. Offers that would take it back to an older release or copy
  don't count.
- It judges a poll just when every mirror has answered, or one has and each silent one has had its eight
  retries. On the timer after it's told of an outage, it judges nothing, counts no retry, and starts to
  wait for a new answer from every mirror.

To *hold* a release isn't always to trust it. A client keeps a higher version even after that has
expired, and then trusts nothing, though a lower one may still be renewed. So a forgery with the sitting
members' keys keeps out the real release until there's a higher version or a new roster.

Of the maintainers and mirrors, for every scenario and seed:

- The vote never settles on two successors. No two maintainers decide on, endorse or accept different
  rosters with the same number, however messages are lost, repeated or delayed. So their endorsements
  are never split. This is about the simulated world, where a node keeps its state while it's
  offline, the network never misnames a sender, and mirrors only lie to clients.
- Each maintainer keeps one signer for the whole run, which never endorses two successors to one
  roster. A roster can only have two valid successors if some member's key endorsed both.
- A maintainer only asks for votes while it has a proposal pending, and only `proposes` gives it one.
  So one that it has withdrawn is never put to a later roster. Each vote that it starts or goes on
  with is for the pending lineup, or for one that already had a vote under the same roster. That one may
  have been withdrawn or replaced, and can still take over (see Limits).
- Unless its own campaign has got a successor chosen, a maintainer who withdraws gives up every vote
  that it has asked for. It never offers a rival one of those to take up, unless someone else asked
  for that vote too.
- Withdrawing drops the maintainer's proposal, and changes nothing but that and its own campaign for
  votes: no other maintainer, and nothing about any release. With nothing pending, it changes nothing.
- Unless its maintainer replaces or withdraws it, a proposal ends exactly when the maintainer hears that
  its lineup has succeeded a roster that it sat on. Of the handovers that it hears of at once, any after
  the first only counts if it's dated no earlier than the proposal. Those dates are only tested.
- A threshold of some roster cleared every release that's published.
- Once a maintainer has endorsed a roster's successor, it clears and endorses no release under that
  roster.
- Once a threshold of a roster has endorsed a release under it, no maintainer endorses a lower version
  under a later roster.
- If releases expire, no maintainer endorses a version after a higher one under the same roster.
- A mirror signs only with its own key, and those that the scenario has it steal.

Of the verdicts:

- A client's record of what it has ever trusted has every such release, and no other.
- A client is judged `DECEIVED` exactly when it has accepted a roster that isn't on the audit's copy
  of the maintainers' chain, or has ever trusted a release that no maintainer published. Otherwise
  it's `halted` exactly when it has halted, or else `expired` exactly when the release that it holds
  has expired by the last tick. Failing those, it's `up to date` exactly when it has that copy's whole
  chain, and trusts its newest release or neither has one. Gathering that copy is only tested.
- Once the report is written, the exit code is 1 if a client is judged `DECEIVED`, and otherwise 0.

The compiler checks that only a key makes an endorsement, that only the simulator issues keys, and
that a maintainer can only sign through its signer.

## What's only tested

That anything gets done: that a vote ever finishes, on something that a sitting member proposed, that
releases are published and renewed, and that news reaches mirrors and clients. So are the checks that
maintainers and mirrors make of a release, the reasons given for rejections, the network's losses and
delays, the lies, and reading scenarios and printing reports. It's also only tested that nodes are
given the true tick, that maintainers date endorsements by it, that a run's lapses add up, and that a
client drops an unfinished poll when it wakes.

It's only tested that a client is told of every outage, and which earlier answers it keeps. So is the
rule that losing its link never gets it deceived by departed keys, for which tests draw links that keep
failing.

When maintainers leave or are cut off, it's only tested that the rest finish a handover or a release,
and that absent successors aren't chosen, whoever sleeps. It's also only tested that the others' votes for
a withdrawn proposal lapse, so that the sitting members are free to choose another, and that replacing a
proposal does just what withdrawing it and then proposing does.

Three rules have their parts proved above, but are only tested from end to end: that those whom a
handover removed can't start a release that gets published, that a client's version never falls
unless keys are stolen, and that a lower version has expired one lifetime after a higher one is
published. The last two also need mirrors to get only releases that were published. For these, tests
draw the fate of each message, check the date of every published copy, and replay published releases
to a client in any order.

The tests include random storms of rival proposals, withdrawals, outages and lies, with rosters of one
to five. After some, thieves get a threshold of a past roster's keys. Where no messages are lost, each
client's verdict is then compared with the one that it has to get, and one that took a forged release
has to recover once it hears an honest mirror.

## Limits

These follow from rules in NOTES.md, and are meant to stay.

- **Chosen successors are waited for, with no way out.** If they leave between answering a proposal
  and endorsing it, there's no further roster or release until they return. The sitting members can't
  endorse a second successor, or tell that the first hasn't taken over. They can't renew the release
  either, so it may expire.
- **A withdrawal or a replacement can come too late.** A proposal that has been chosen still takes over,
  since those who endorsed it can't endorse another. One that only has votes may too, if a rival learns
  of one from someone who doesn't know of the withdrawal, as when its maintainer stays offline. The rival
  can't tell that it wasn't chosen.
- **Expiry doesn't stop a thief with enough keys.** With a threshold of the newest roster that a client
  knows, it dates its forgery in the present period. Rosters never expire.
- **Expiry turns an outage into a lapse.** A client can't tell a frozen mirror from absent maintainers.
  Lags, outages and the wait for a silent mirror all have to fit in the lifetime less the period.
- **Mirrors get a handover at once.** If only a mirror has heard when fewer than a threshold of the old
  roster are left online, its clients may trust nothing until enough return.
- **A mirror that's silent while another stays in reach is left out after eight retries.** A thief is
  then heard alone: if the honest mirror is down for that long, if a split leaves the machine on the
  thief's side, or under heavy loss. While some mirror stays in reach, an answer also stands for that
  long, so it can miss a handover in the meantime.
- **Sleeping drops a poll, and an outage of over eight retries drops its answers,** honest ones too. With
  one dead mirror, a machine never catches up if it's never awake for eight retries, or if its link never
  holds for a whole one.
- **A machine knows of its outages because the simulator tells it.** A real one would have to watch its
  link and its connections.
- **A client only knows who has departed from the chain that it has verified.** If every mirror that it
  reaches lags or lies, it can't tell an old roster from the current one. It then trusts that roster's
  releases, and a thief with a threshold of that roster's keys can deceive it. It recovers from a forged
  release once it has the true chain, but never from a forged roster.
- **A threshold is a majority,** so a roster that loses half of its members for good can't hand over.
  With less, two halves could each approve a successor with nobody endorsing twice.
- **A fork halts a client for good.** It can't tell which successor is real, so it trusts no release,
  and a thief with a threshold of its latest roster's keys can stop it in that way.
- **A returning maintainer's proposal is done if it equals the first handover that it missed,** even if
  the chain has moved on since. It has to propose that lineup again once it has caught up.
