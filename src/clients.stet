// An installed machine. It polls all of its mirrors, and judges their answers together.
import ./endorsements { Release }
import ./messages { Message, Outgoing, to_each }
import ./rosters { Lineup, Name }
import ./schedules { Schedule }
import ./verifiers { Answer, Rejection, Verifier }

// Once one mirror has answered, a silent one is asked this many more times before it's left out.
const max_retries = 8

type Poll { id: Int, retries: Int = 0, answers: List<Answer> = [] }

// How many times a release has expired while it was trusted, and the tick of the first.
pub data Lapses { count: Int, first: Int }

pub type Client {
  mirrors: List<Name>,
  poll: Poll = Poll { id: 1 },
  judged_at: Size = 0,     // the tick of the last poll that it judged
  lapses: Lapses? = none,  // up to that tick
  pub readonly verifier: Verifier,

  // Each different rejection, in the order that they first happened.
  pub readonly rejections: Set<Rejection> = Set(),
  pub readonly ever_trusted: Set<Release> = Set(),
}
  claim 0 <= @poll.retries <= max_retries

  // The audit rests on `ever_trusted`. It has whatever is trusted at any moment, loses nothing, and
  // gains nothing else.
  claim if @verifier.accepted is some(held) { @ever_trusted.has(held.release) }
  claim every method {
    every release in @ever_trusted {
      (old @ever_trusted).has(release) or @verifier.trusted_release(@judged_at) == release
    }
  }

  // Nothing that a client does takes its chain backward.
  claim every method { @continues(old self) }

pub spec fn Client.continues(self, earlier: Client) -> Bool {
  @verifier.continues(earlier.verifier)
    and every release in earlier.ever_trusted { @ever_trusted.has(release) }
}

pub fn Client.new(founders: Lineup, take mirrors: List<Name>, schedule: Schedule) -> Client {
  claim result.verifier.knows_only(founders) and result.verifier.schedule == schedule

  Client { mirrors, verifier: Verifier(founders, schedule) }
}

pub fn Client.on_timer(edit self, now: Size) -> List<Outgoing> {
  // A silent mirror can only hold up the others' answers for so long.
  claim if old @poll.retries == max_retries {
    @verifier.has_judged(old @verifier, old @poll.answers, now)
  } else {
    @verifier == old @verifier
      and @poll.answers == old @poll.answers
      and (@poll.answers.is_empty() or @poll.retries > old @poll.retries)
  }

  if @poll.retries == max_retries { @finish_poll(now) }

  // An outage mustn't use up the retries, or the first mirror to get through would be heard alone.
  if not @poll.answers.is_empty() { @poll.retries += 1 }
  to_each(@silent_mirrors(), :query(@poll.id, @verifier.chain.steps.size))
}

pub fn Client.receive(edit self, now: Size, sender: Name, message: Message) {
  // Each mirror's first answer to the poll is kept, and they're judged together once all are in.
  claim if message is :answer(poll, bundle) and poll == old @poll.id and (old self).awaits(sender) {
    answers = old @poll.answers + [Answer { mirror: sender, bundle }]
    if any mirror in @mirrors { mirror != sender and (old self).awaits(mirror) } {
      @poll.answers == answers and @poll.retries == old @poll.retries and @verifier == old @verifier
    } else {
      @verifier.has_judged(old @verifier, answers, now)
    }
  } else {
    identical(self, old self)
  }

  :answer(poll, bundle) = message else return
  if poll != @poll.id or not @silent_mirrors().has(sender) { return }

  @poll.answers.push(Answer { mirror: sender, bundle })
  if @silent_mirrors().is_empty() { @finish_poll(now) }
}

// Answers from before the machine went offline may be years old, so it starts again.
pub fn Client.on_return(edit self) {
  claim @verifier == old @verifier

  @poll = Poll { id: @poll.id + 1 }
}

// Only a poll changes what it holds, so there's at most one lapse since the last, awake or not.
pub fn Client.lapses_by(self, now: Size) -> Lapses? {
  claim if @verifier.trusted_release(@judged_at) is not none
      and @verifier.trusted_release(now) is none {
    result is some(lapses)
      and @verifier.accepted is some(held)
      and lapses.count == (@lapses?.count else 0) + 1
      and lapses.first == (@lapses?.first else @verifier.schedule.expiry(held.date))
  } else {
    result == @lapses
  }

  if @verifier.accepted is some(held)
      and @verifier.schedule.expiry(held.date) is some(expiry)
      and @judged_at < expiry <= now
      and @verifier.backed_release() is not none {
    earlier = @lapses else return Lapses { count: 1, first: expiry }
    return Lapses { ..earlier, count: earlier.count + 1 }
  }

  @lapses
}

spec fn Client.awaits(self, mirror: Name) -> Bool {
  @mirrors.has(mirror) and every answer in @poll.answers { answer.mirror != mirror }
}

fn Client.silent_mirrors(self) -> List<Name> {
  claim every mirror in result { @awaits(mirror) }
  claim every mirror in @mirrors {
    if @awaits(mirror) { result.has(mirror) }
  }

  @mirrors.filter(mirror => not @poll.answers.any(answer => answer.mirror == mirror))
}

fn Client.finish_poll(edit self, now: Size) {
  claim @verifier.has_judged(old @verifier, old @poll.answers, now)
  claim @lapses_by(now) == (old self).lapses_by(now)

  // This comes first, since a renewal on the tick of an expiry is too late.
  @lapses = @lapses_by(now)
  @rejections.extend(@verifier.review(now, @poll.answers))
  @judged_at = now
  if @verifier.trusted_release(now) is some(release) { @ever_trusted.add(release) }
  @poll = Poll { id: @poll.id + 1 }
}
