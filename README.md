# Following the Maintainer Roster

An operating system's maintainers change over the years, while some installed machines stay offline
for most of them. When such a machine returns, it has to find out whose releases to trust, from
download servers that may lag or lie.

This program simulates that. You write a *scenario*, which says who there is and what happens to them.
The program plays it on a simulated network, and reports what each machine accepted and rejected, and
whether it was deceived.

## Running it

In this scenario, ann and bo hand over to dee and eve while a laptop is offline. One of the laptop's two
servers keeps offering an old release. Run it from the top of the project:

```sh
stet build
tmp/main - <<'END'
maintainers ann bo cy dee eve
founders 2 of ann bo cy
mirror hub
mirror stale lies freeze
client laptop uses hub stale
at 0 ann releases 1 alder
at 50 laptop sleeps
at 100 bo proposes 2 of cy dee eve
at 150 dee releases 2 birch
at 200 laptop wakes
end 250
END
```

It prints this report:

```text
maintainers
  reached roster 2 (2 of cy dee eve)
  published release 2 (birch)

client laptop: up to date
  accepted roster 1 (2 of ann bo cy)
  accepted roster 2 (2 of cy dee eve)
  trusts release 2 (birch)
  rejected release 1 (alder) from stale: has 0 of the 2 current members needed (departed: ann bo)
```

The laptop has checked the change of maintainers, and trusts the new ones' release. It refuses the old
release, because those who signed it have left.

The `-` reads the scenario from standard input. You can name a file instead, as in
`tmp/main examples/liars.txt`, and each file in examples/ begins by saying what it shows. A scenario
always gives the same report, unless you change what happens by chance with `--seed N`.

The exit code is 1 if a machine was deceived, 2 for bad input, 3 if output was lost, and otherwise 0.

## How it works

There are three kinds of *node*. *Maintainers* publish releases, *mirrors* are the servers that pass them
on, and *clients* are the installed machines. Any node can *sleep*, which means that it's offline and
keeps its state.

**Time** is counted in *ticks*. A message takes from one tick up to the network's *delay*. Every node has
a timer, on which it sends again whatever went unanswered. A *retry* is the time from one timer to the
next, which is twice the delay plus one tick. So with the default delay of 1 a retry is 3 ticks, and
eight retries are 24. With a delay of 3 a retry is 7 ticks.

**Rosters.** A *lineup* such as `2 of ann bo cy` is a group of maintainers with a *threshold*, which is
how many of them it takes to speak for all. A *roster* is a numbered lineup. Roster 1 is the *founders*,
and the rosters so far make up the *chain*. Those on the newest roster are its *sitting* members. The
other maintainers are *outsiders*, and have *departed* if they once had a seat.

**Endorsements.** An *endorsement* stands in for a signature, and can only be made with a maintainer's
key. A roster *backs* something if a threshold of its members have endorsed it. A *thief* is a mirror that
has stolen keys.

**Handovers.** A *handover* is the step from one roster to its successor, and both have to back it. It
begins when a maintainer *proposes* a lineup. An endorsement can't be taken back, so the sitting members
first vote, by the Paxos algorithm. Only the winner, which is said to be *chosen*, is endorsed. Until then
a proposal can be withdrawn or replaced, and its votes are disregarded once everyone who asked for them
has done so. A *rival* is another member who proposes a successor to the same roster.

**Releases.** A release has a version and a name. When a maintainer asks for one, a threshold of the
sitting members first *clears* it, which shows that it was asked for before they handed over. It's
*published* once a threshold has endorsed it. Those endorsements name their roster, and the release is
said to be *under* that roster. Each new roster *renews* the newest release by endorsing it again, which
makes another *copy* of it. Sitting members see through whatever they've endorsed, even if the one who
asked for it leaves.

**Expiry.** A scenario can give releases a *lifetime*, and a shorter *period*. The sitting members then
renew the newest release in each period. A copy's *date* is the start of the period in which collecting
its endorsements began, and it *expires* one lifetime later. So a mirror can't keep a client on an old
release for longer than that.

**Polls.** A client starts out knowing only the founders. In each *poll* it asks all of its mirrors for
news, checks every handover that they send, and then judges their releases by the newest roster that it
has verified. Two valid successors to one roster are a *fork*, which shows that keys were stolen, and the
client then *halts* for good. An *outage* is any time in which no mirror can reach the client. It pauses
the poll, and the mirrors are all asked afresh after it.

**Trust.** A client *holds* the last release that it accepted, and *trusts* it while its newest roster
backs it and it hasn't expired. A higher version replaces the one that it holds. So does any release
under a later roster, which is how a handover cures a forged release.

## Writing a scenario

Declare a name before you use it. A `#` starts a comment. On a good network, a handover takes about ten
times the delay.

| Line | Meaning |
|-|-|
| `maintainers ann bo cy dee` | Maintainer nodes, present and future |
| `founders 2 of ann bo cy` | Roster 1. A threshold has to be a majority |
| `releases renew every 100 and last 250` | A period of at least 1, and a longer lifetime. Without this, releases never expire |
| `mirror hub lags 50 lies skip pad` | A mirror. `lags` and `lies` are both optional |
| `client laptop uses hub` | A client, and its mirrors |
| `network delay 3` | A message takes 1 to 3 ticks (1 by default) |
| `network loss 10%` | The chance that it's lost |
| `network repeats 5%` | The chance that it arrives twice |
| `at 0 laptop sleeps` | Any node can go offline. It keeps its state |
| `at 10 ann proposes 2 of bo cy dee` | A maintainer proposes the next roster |
| `at 15 ann withdraws` | A maintainer drops its pending proposal, if it has one |
| `at 20 bo releases 1 alder` | A maintainer asks for a release, by version and name |
| `at 30 hub steals ann` | A mirror gets a copy of these maintainers' keys |
| `at 40 network splits ann hub` | These nodes are cut off from the rest |
| `at 50 network heals` | The split ends |
| `at 60 laptop wakes` | The node comes back |
| `end 200` | The last tick |

A lying mirror picks one of its lies for each answer:

| Lie | The mirror |
|-|-|
| `freeze` | withholds the chain, and serves the first release that it ever served |
| `rewind` | offers an older roster, and that same release |
| `redate` | is `freeze`, with the present period's date on the real endorsements |
| `skip` | leaves out the next handover |
| `tamper` | makes itself the next roster, under the real endorsements |
| `pad` | fills the next handover with copies of one endorsement |
| `strip` | removes the newcomers' endorsements |
| `usurp` | signs a handover to itself and a release, with the keys that it holds |
| `backdoor` | withholds the chain, and signs a release with the keys that it holds |

## Reading the report

The `maintainers` section gives the newest roster and release. It then says what's stuck, in this order:

| Line | Meaning |
|-|-|
| `waiting for roster 2 (2 of cy dee eve)` | Someone has endorsed this successor, and it hasn't taken over |
| `ann still proposes 2 of cy dee eve` | Her proposal is pending |
| `bo still asks for release 3 (cedar)` | His highest version is above the published one, or none is published |

Each client's section lists its chain, its release and what it rejected. The heading has the simulator's
own *verdict*, which is the first of these that applies:

| Verdict | The client |
|-|-|
| `DECEIVED` | accepted a roster that the maintainers didn't reach, or ever trusted a release that they didn't publish |
| `halted` | met a fork |
| `expired` | holds a release that has expired |
| `up to date` | has the whole chain, and trusts the newest release if there is one |
| `behind` | lacks one of those |

If releases expire, the `published`, `trusts` and `no longer trusts` lines say when. A line such as
`lapses: 2, first at 250` counts the client's *lapses*. A lapse is each time that a release expired while
the client trusted it, even if it was renewed on that very tick.

## What's proved

`stet prove` proves the rules in this section. Those about a client hold whatever messages arrive, and
the rest hold for every scenario and seed.

### A client's chain

- A client starts from the scenario's founders. It never skips a roster, and never drops or replaces one
  that it accepted.
- A chain takes a handover exactly when it has the next number, and a threshold of both the old and the
  new members endorsed that very step.
- Each maintainer counts once, so fewer people than a threshold can't meet it.
- A bad answer can't hide a good chain. Unless it halts, a client follows every answer to a poll as far as
  that's valid.
- A client only halts if one poll brings two different valid successors to its latest roster. It always
  halts if one poll brings two valid chains that disagree. It then accepts and trusts nothing.

### A client's release

- A client only trusts a release that its newest roster backs, so never one that's backed only by those
  whom it knows to have departed.
- That release is under a roster that the client has verified. Only endorsements that were given under
  that roster, and for that date, count.
- A client never accepts or trusts an expired release.
- A replay can't give its release an earlier date. While its newest roster backs the copy that it holds,
  it keeps the latest date that it's validly offered, until a different release could replace that one.
- Its version only falls when the lower release is under a later roster than a higher one. Its newest
  roster has to have backed each when it came.
- Nothing that it held before can keep out its newest roster's release. If a poll brings an unexpired
  release that's under that roster and backed by it, the client then holds that version or a higher one,
  unless it has halted.
- A bad answer can't hide a good release. Unless it halts, the client ends a poll holding a release that's
  as new as any valid, unexpired one on offer: its version is as high, or it's under a later roster. Offers
  that would take it back to an older release or copy don't count.

### A client's polls

- A client judges a poll just when every mirror has answered, or when one has and each silent one has had
  its eight retries.
- On the timer after it's told of an outage, it judges nothing and counts no retry. It starts to wait for
  a new answer from every mirror.

### Handovers and keys

- The vote never settles on two successors, so endorsements are never split. No two maintainers decide
  on, endorse or accept different rosters with the same number, however messages are lost, repeated or
  delayed. This is about the simulated world, where a node keeps its state while it's offline, the network
  never misnames a sender, and mirrors only lie to clients.
- Each maintainer keeps its key in one *signer* for the whole run. The signer records what it has
  endorsed, and never endorses two successors to one roster.
- A roster can only have two valid successors if some member's key endorsed both.
- A mirror signs only with its own key, and those that the scenario has it steal.

The compiler also checks that only a key makes an endorsement, that only the simulator issues keys, and
that a maintainer can only sign through its signer.

### Proposals and withdrawals

- A maintainer only asks for votes while it has a proposal pending, and only `proposes` gives it one.
  So one that it has withdrawn is never put to a later roster.
- Each vote that it starts or goes on with is for the pending lineup, or for one that already had a vote
  under the same roster. That one may have been withdrawn or replaced, and can still take over (see Limits).
- A maintainer who withdraws gives up every vote that it has asked for, unless it has already got a
  successor chosen. It never offers a rival one of those to take up, unless someone else asked for that
  vote too.
- Withdrawing only changes the maintainer's own proposal and the votes that it asked for. It changes no
  other maintainer, and nothing about any release. With nothing pending, it changes nothing.
- Unless its maintainer replaces or withdraws it, a proposal ends exactly when the maintainer hears that
  its lineup has succeeded a roster that it sat on. Of the handovers that it hears of at once, any after
  the first only counts if it's dated no earlier than the proposal. Those dates are only tested.

### Publishing

- A threshold of some roster cleared every release that's published.
- Once a maintainer has endorsed a roster's successor, it clears and endorses no release under that
  roster.
- Once a threshold of a roster has endorsed a release under it, no maintainer endorses a lower version
  under a later roster.
- If releases expire, no maintainer endorses a version after a higher one under the same roster.

### Verdicts

The simulator judges clients against its own copy of the maintainers' chain and newest release.
Gathering that copy is only tested.

- A client's record of what it has ever trusted has every such release, and no other.
- A client is judged `DECEIVED` exactly when it has accepted a roster that isn't on that copy, or has ever
  trusted a release that no maintainer published.
- Otherwise it's `halted` exactly when it has halted, or else `expired` exactly when the release that it
  holds has expired by the last tick.
- Failing those, it's `up to date` exactly when it has that copy's whole chain, and either trusts that
  copy's release or neither has one.
- Once the report is written, the exit code is 1 if a client is judged `DECEIVED`, and otherwise 0.

## What's only tested

`stet test --scripts` runs the tests. They're the only check of the following.

- **Progress.** A vote finishes, on something that a sitting member proposed. Releases are published and
  renewed, and news reaches mirrors and clients.
- **Absences.** When maintainers leave or are cut off, the rest finish a handover or a release. Absent
  successors aren't chosen, whoever sleeps.
- **Withdrawals.** The other members disregard their votes for a withdrawn proposal, and so are free to
  choose another. Replacing a proposal does just what withdrawing it and then proposing does.
- **Outages.** A client is told of every outage, keeps the right earlier answers, and drops an unfinished
  poll when it wakes. Losing its link never gets it deceived by departed keys, for which tests draw links
  that keep failing.
- **Time.** Nodes are given the true tick, a retry is as long as this page says, maintainers date
  endorsements by the tick, and a run's lapses add up.
- **The rest of the simulator.** Scenarios are read and reports are printed correctly, with the right
  reason for each rejection. The network loses and delays messages as it's told to, mirrors tell their
  lies, and maintainers and mirrors check the releases that they get.

Three more rules have their parts proved above, but are only tested from end to end:

- Those whom a handover removed can't start a release that gets published.
- A client's version never falls unless keys are stolen.
- A lower version has expired one lifetime after a higher one is published.

The last two also need mirrors to get only releases that were published. For these three, tests draw the
fate of each message, check the date of every published copy, and replay published releases to a client
in any order.

The tests also play random scenarios of rival proposals, withdrawals, outages and lies, with rosters of
one to five. After some, thieves get a threshold of a past roster's keys. Where no messages are lost, each
client's verdict is then compared with the one that it has to get, and one that took a forged release
has to recover once it hears an honest mirror.

## Limits

These follow from the rules above and in NOTES.md, and are meant to stay.

### For maintainers

- **Chosen successors are waited for, with no way out.** If they leave between answering a proposal
  and endorsing it, there's no further roster or release until they return. The sitting members can't
  endorse a second successor, or tell that the first hasn't taken over. They can't renew the release
  either, so it may expire.
- **A chosen handover stalls if its only endorser leaves,** even with enough of both rosters online.
  Nobody finishes it until a sitting member proposes something.
- **Newcomers who miss the news of their handover can't get it from a mirror.** They have to hear it from
  another maintainer, and they ask one in each retry. Until then they renew nothing, so a client that has
  the handover may trust no release. That's for good if the maintainers who knew have all left.
- **A withdrawal or a replacement can come too late.** A proposal that has been chosen still takes over,
  since those who endorsed it can't endorse another. One that only has votes may too, if a rival learns
  of one from someone who doesn't know of the withdrawal, as when its maintainer stays offline. The rival
  can't tell that it wasn't chosen.
- **A late withdrawal isn't reported as late.** The report just stops listing the proposal. A rival may get
  that lineup chosen without its newcomers, which blocks the chain until they come.
- **An outsider's proposal or release waits for a seat, however long that takes.** Once its maintainer is
  seated, the proposal can undo that very handover, and the release can be published. A release can't be
  withdrawn.
- **A returning maintainer's proposal is done if it equals the first handover that it missed,** even if
  the chain has moved on since. It has to propose that lineup again once it has caught up.
- **A release below the published version is never published or reported.**

### For clients

- **Expiry doesn't stop a thief with enough keys.** With a threshold of the newest roster that a client
  knows, it dates its forgery in the present period. Rosters never expire.
- **A forgery can keep out the real release.** A client holds a higher version even after that has expired,
  and then trusts nothing, though a lower one is still being renewed. So a forgery with the sitting
  members' keys does harm until there's a higher version or a new roster.
- **Expiry turns a long wait into a lapse.** A client can't tell a frozen mirror from absent maintainers.
  Lags, absences, outages and the wait for a silent mirror all have to fit in the lifetime less the period.
- **Mirrors get a handover at once.** If only a mirror has heard when fewer than a threshold of the old
  roster are left online, its clients may trust nothing until enough return.
- **A mirror that's silent while another stays in reach is left out after eight retries.** A thief is
  then heard alone: if the honest mirror is down for that long, if a split leaves the machine on the
  thief's side, or under heavy loss. While some mirror stays in reach, an answer also stands for that
  long, so it can miss a handover in the meantime.
- **Sleeping drops a poll, and an outage of over eight retries drops its answers,** honest ones too. With
  one dead mirror, a machine never catches up if it's never awake for eight retries, or if its link never
  holds for a whole one.
- **A machine knows of its outages because the simulator tells it.** A real one would have to watch its
  link and its connections.
- **A client only knows who has departed from the chain that it has verified.** If every mirror that it
  reaches lags or lies, it can't tell an old roster from the current one. It then trusts that roster's
  releases, and a thief with a threshold of that roster's keys can deceive it. It recovers from a forged
  release once it has the true chain, but never from a forged roster.
- **A threshold is a majority,** so a roster that loses half of its members for good can't hand over.
  With less, two halves could each approve a successor with nobody endorsing twice.
- **A fork halts a client for good.** It can't tell which successor is real, so it trusts no release,
  and a thief with a threshold of its latest roster's keys can stop it in that way.
