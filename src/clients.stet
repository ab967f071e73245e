// An installed machine. It polls all of its mirrors, and judges their answers together.
part clients/polls, clients/answer_order

import ./bundles { Bundle }
import ./endorsements { Release }
import ./messages { Message, Outgoing, to_each }
import ./rosters { Lineup, Name }
import ./schedules { Schedule }
import ./verifiers { Answer, Rejection, Verifier }

// How many times a release has expired while it was trusted, and the tick of the first.
pub data Lapses { count: Int, first: Int }

pub type Client {
  pub readonly mirrors: List<Name>,
  poll: Poll = Poll { id: 1 },
  judged_at: Size = 0,     // the tick of the last poll that it judged
  lapses: Lapses? = none,  // up to that tick
  pub readonly verifier: Verifier,

  // Each different rejection, in the order that they first happened.
  pub readonly rejections: Set<Rejection> = Set(),
  pub readonly ever_trusted: Set<Release> = Set(),
}
  claim every mirror in @mirrors { @poll.retries_of(mirror) >= 0 }
  claim every mirror, _ in @poll.standings { @mirrors.has(mirror) }

  // The audit rests on `ever_trusted`. It has whatever is trusted at any moment, loses nothing, and
  // gains nothing else.
  claim if @verifier.held is some(held) { @ever_trusted.has(held.signed.release) }
  claim every method {
    every release in @ever_trusted {
      (old @ever_trusted).has(release) or @verifier.trusted_release(@judged_at) == release
    }
  }

  // Nothing that a client does takes its chain backward.
  claim every method { @continues(old self) }

pub spec fn Client.continues(self, earlier: Client) -> Bool {
  @verifier.continues(earlier.verifier)
    and every release in earlier.ever_trusted { @ever_trusted.has(release) }
}

pub fn Client.new(founders: Lineup, take mirrors: List<Name>, schedule: Schedule) -> Client {
  claim result.verifier.knows_only(founders) and result.verifier.schedule == schedule

  Client { mirrors, verifier: Verifier(founders, schedule) }
}

pub fn Client.on_timer(edit self, now: Size) -> List<Outgoing> {
  // After an outage it judges nothing, uses up no retry, and needs a new answer from every mirror.
  claim if old @poll.has_outage {
    @verifier == old @verifier
      and (every mirror: Name { @poll.retries_of(mirror) == (old @poll).retries_of(mirror) })
      and @poll.id > old @poll.id
      and every mirror in @mirrors { @awaits(mirror) }
  }

  // Otherwise a silent mirror can only hold up the others' answers for so long.
  claim old @poll.has_outage
    or if (old self).is_out_of_retries() {
      @verifier.has_judged(old @verifier, (old @poll).answers(), now)
    } else {
      @verifier == old @verifier
        and @poll.answers() == (old @poll).answers()
        and (every mirror in @mirrors { @awaits(mirror) == (old self).awaits(mirror) })
        and every mirror in @mirrors {
          if @awaits(mirror) {
            @poll.retries_of(mirror)
              == (old @poll).retries_of(mirror) + if @poll.has_any_answer() { 1 } else { 0 }
          }
        }
    }

  if @poll.has_outage {
    @poll.resume_after_outage()
  } else if @is_out_of_retries() {
    @finish_poll(now)
  } else {
    @poll.outage_retries = 0
  }

  // Retries wait for a first answer, or the first mirror to get through would be heard alone.
  silent = @silent_mirrors()
  if @poll.has_any_answer() { @poll.count_retry(Set.of(silent)) }
  to_each(silent, :query(@poll.id, @verifier.chain.steps.size))
}

pub fn Client.receive(edit self, now: Size, sender: Name, message: Message) {
  // Each mirror's first answer to the poll is kept, and they're judged together once all are in.
  claim if message is :answer(poll, bundle) and poll == old @poll.id and (old self).awaits(sender) {
    answers = (old @poll).answers().filter(answer => answer.mirror != sender)
      + [Answer { mirror: sender, bundle }]
    if any mirror in @mirrors { mirror != sender and (old self).awaits(mirror) } {
      @poll.answers() == answers
        and (every mirror in @mirrors {
          @awaits(mirror) == (mirror != sender and (old self).awaits(mirror))
        })
        and @poll.has_outage == old @poll.has_outage
        and @verifier == old @verifier
        and every mirror in @mirrors {
          @poll.retries_of(mirror)
            == if mirror == sender { 0 } else { (old @poll).retries_of(mirror) }
        }
    } else {
      @verifier.has_judged(old @verifier, answers, now)
    }
  } else {
    identical(self, old self)
  }

  :answer(poll, bundle) = message else return
  if poll != @poll.id or not @mirrors.has(sender) or @poll.has_answered(sender) { return }

  @poll.record_answer(sender, bundle)
  if @mirrors.all(mirror => @poll.has_answered(mirror)) { @finish_poll(now) }
}

// Answers from before the machine went offline may be years old, so it starts again.
pub fn Client.on_return(edit self) {
  claim @verifier == old @verifier

  @poll.start_afresh()
}

// The network has to tell it this. From messages alone, a link that only lets a thief's quicker
// answers through would look just like an honest mirror that has died.
pub fn Client.on_outage(edit self) {
  claim identical(self, Client { ..old self, poll: Poll { ..old @poll, has_outage: true } })

  @poll.has_outage = true
}

// Only a poll changes what it holds, so there's at most one lapse since the last, awake or not.
pub fn Client.lapses_by(self, now: Size) -> Lapses? {
  claim if @verifier.trusted_release(@judged_at) is not none
      and @verifier.trusted_release(now) is none {
    result is some(lapses)
      and @verifier.held is some(held)
      and lapses.count == (@lapses?.count else 0) + 1
      and lapses.first == (@lapses?.first else @verifier.schedule.expiry(held.signed.date))
  } else {
    result == @lapses
  }

  if @verifier.held is some(held)
      and @verifier.schedule.expiry(held.signed.date) is some(expiry)
      and @judged_at < expiry <= now
      and @verifier.backed_release() is not none {
    earlier = @lapses else return Lapses { count: 1, first: expiry }
    return Lapses { ..earlier, count: earlier.count + 1 }
  }

  @lapses
}

spec fn Client.awaits(self, mirror: Name) -> Bool {
  @mirrors.has(mirror) and @poll.standings.get(mirror) is not some(:answered(_))
}

fn Client.silent_mirrors(self) -> List<Name> {
  claim every mirror in result { @awaits(mirror) }
  claim every mirror in @mirrors {
    if @awaits(mirror) { result.has(mirror) }
  }

  @mirrors.filter(mirror => not @poll.has_answered(mirror))
}

// README.md promises a silent mirror this many retries. The claim doesn't use `max_retries`, so
// that a change to that can't break the promise unnoticed.
spec fn promised_retries() -> Int { 8 }

fn Client.is_out_of_retries(self) -> Bool {
  claim result
    == (@poll.has_any_answer() and every mirror in @mirrors {
      if @awaits(mirror) { @poll.retries_of(mirror) >= promised_retries() }
    })

  @poll.has_any_answer() and @mirrors.all(mirror => @poll.is_done_with(mirror))
}

fn Client.finish_poll(edit self, now: Size) {
  claim @verifier.has_judged(old @verifier, (old @poll).answers(), now)
  claim @lapses_by(now) == (old self).lapses_by(now)

  // This comes first, since a renewal on the tick of an expiry is too late.
  @lapses = @lapses_by(now)
  @rejections.extend(@verifier.review(now, @poll.answers()))
  @judged_at = now
  if @verifier.trusted_release(now) is some(release) { @ever_trusted.add(release) }
  @poll.start_afresh()
}
