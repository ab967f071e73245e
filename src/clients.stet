// An installed machine. It polls all of its mirrors, and judges their answers together.
import ./endorsements { Release }
import ./messages { Message, Outgoing, to_each }
import ./rosters { Lineup, Name }
import ./schedules { Schedule }
import ./verifiers { Answer, Rejection, Verifier }

// Once one mirror has answered, a silent one is asked this many more times before it's left out.
const max_retries = 8

// An outage is any time in which no mirror can reach the machine. It spoils the retries that it
// falls in.
type Poll {
  id: Int,
  retries: Map<Name, Int> = Map(),  // of each silent mirror, not counting spoiled ones
  answers: List<Answer> = [],       // since the last outage
  is_interrupted: Bool = false,     // there has been an outage since the last timer
  spoiled_in_a_row: Int = 0,

  // Answers from before a short outage. One is only judged if its mirror stays silent.
  fallbacks: List<Answer> = [],
}

fn Poll.retries_of(self, mirror: Name) -> Int { @retries.get(mirror) else 0 }

fn Poll.count_retry(edit self, silent: Set<Name>) {
  claim every mirror: Name {
    @retries_of(mirror) == (old self).retries_of(mirror) + if silent.has(mirror) { 1 } else { 0 }
  }

  for mirror in silent { @retries.get_or_insert(mirror, 0) += 1 }
}

// There may have been a handover in the outage, so those who had answered are asked afresh. The
// others keep their count, or a dead mirror would starve a machine whose link often fails.
fn Poll.resume(edit self) {
  @spoiled_in_a_row += 1
  @fallbacks = if @spoiled_in_a_row > max_retries { [] } else { @fallbacks + @answers }
  @answers = []
  @id += 1
  @is_interrupted = false
}

// How many times a release has expired while it was trusted, and the tick of the first.
pub data Lapses { count: Int, first: Int }

pub type Client {
  pub readonly mirrors: List<Name>,
  poll: Poll = Poll { id: 1 },
  judged_at: Size = 0,     // the tick of the last poll that it judged
  lapses: Lapses? = none,  // up to that tick
  pub readonly verifier: Verifier,

  // Each different rejection, in the order that they first happened.
  pub readonly rejections: Set<Rejection> = Set(),
  pub readonly ever_trusted: Set<Release> = Set(),
}
  claim every mirror in @mirrors { @poll.retries_of(mirror) >= 0 }

  // The audit rests on `ever_trusted`. It has whatever is trusted at any moment, loses nothing, and
  // gains nothing else.
  claim if @verifier.held is some(held) { @ever_trusted.has(held.signed.release) }
  claim every method {
    every release in @ever_trusted {
      (old @ever_trusted).has(release) or @verifier.trusted_release(@judged_at) == release
    }
  }

  // Nothing that a client does takes its chain backward.
  claim every method { @continues(old self) }

pub spec fn Client.continues(self, earlier: Client) -> Bool {
  @verifier.continues(earlier.verifier)
    and every release in earlier.ever_trusted { @ever_trusted.has(release) }
}

pub fn Client.new(founders: Lineup, take mirrors: List<Name>, schedule: Schedule) -> Client {
  claim result.verifier.knows_only(founders) and result.verifier.schedule == schedule

  Client { mirrors, verifier: Verifier(founders, schedule) }
}

pub fn Client.on_timer(edit self, now: Size) -> List<Outgoing> {
  // After an outage it judges nothing, uses up no retry, and needs a new answer from every mirror.
  claim if old @poll.is_interrupted {
    @verifier == old @verifier
      and @poll.retries == old @poll.retries
      and @poll.id > old @poll.id
      and every mirror in @mirrors { @awaits(mirror) }
  }

  // Otherwise a silent mirror can only hold up the others' answers for so long.
  claim old @poll.is_interrupted
    or if (old self).is_out_of_retries() {
      @verifier.has_judged(old @verifier, old @poll.fallbacks + old @poll.answers, now)
    } else {
      @verifier == old @verifier
        and @poll.answers == old @poll.answers
        and every mirror in @mirrors {
          if @awaits(mirror) {
            @poll.retries_of(mirror)
              == (old @poll).retries_of(mirror) + if @poll.answers.is_empty() { 0 } else { 1 }
          }
        }
    }

  if @poll.is_interrupted {
    @poll.resume()
  } else if @is_out_of_retries() {
    @poll.answers = @poll.fallbacks + @poll.answers
    @finish_poll(now)
  } else {
    @poll.spoiled_in_a_row = 0
  }

  // Retries wait for a first answer, or the first mirror to get through would be heard alone.
  silent = @silent_mirrors()
  if not @poll.answers.is_empty() { @poll.count_retry(Set.of(silent)) }
  to_each(silent, :query(@poll.id, @verifier.chain.steps.size))
}

pub fn Client.receive(edit self, now: Size, sender: Name, message: Message) {
  // Each mirror's first answer to the poll is kept, and they're judged together once all are in.
  claim if message is :answer(poll, bundle) and poll == old @poll.id and (old self).awaits(sender) {
    answers = old @poll.answers + [Answer { mirror: sender, bundle }]
    if any mirror in @mirrors { mirror != sender and (old self).awaits(mirror) } {
      @poll.answers == answers
        and @poll.is_interrupted == old @poll.is_interrupted
        and @verifier == old @verifier
        and every mirror in @mirrors {
          @poll.retries_of(mirror)
            == if mirror == sender { 0 } else { (old @poll).retries_of(mirror) }
        }
    } else {
      @verifier.has_judged(old @verifier, answers, now)
    }
  } else {
    identical(self, old self)
  }

  :answer(poll, bundle) = message else return
  if poll != @poll.id or not @silent_mirrors().has(sender) { return }

  @poll.answers.push(Answer { mirror: sender, bundle })
  @poll.retries.swap_remove(sender)
  @poll.fallbacks.retain(answer => answer.mirror != sender)
  if @silent_mirrors().is_empty() { @finish_poll(now) }
}

// Answers from before the machine went offline may be years old, so it starts again.
pub fn Client.on_return(edit self) {
  claim @verifier == old @verifier

  @poll = Poll { id: @poll.id + 1 }
}

// The network has to tell it this. From messages alone, a link that only lets a thief's quicker
// answers through would look just like an honest mirror that has died.
pub fn Client.on_outage(edit self) {
  claim identical(self, Client { ..old self, poll: Poll { ..old @poll, is_interrupted: true } })

  @poll.is_interrupted = true
}

// Only a poll changes what it holds, so there's at most one lapse since the last, awake or not.
pub fn Client.lapses_by(self, now: Size) -> Lapses? {
  claim if @verifier.trusted_release(@judged_at) is not none
      and @verifier.trusted_release(now) is none {
    result is some(lapses)
      and @verifier.held is some(held)
      and lapses.count == (@lapses?.count else 0) + 1
      and lapses.first == (@lapses?.first else @verifier.schedule.expiry(held.signed.date))
  } else {
    result == @lapses
  }

  if @verifier.held is some(held)
      and @verifier.schedule.expiry(held.signed.date) is some(expiry)
      and @judged_at < expiry <= now
      and @verifier.backed_release() is not none {
    earlier = @lapses else return Lapses { count: 1, first: expiry }
    return Lapses { ..earlier, count: earlier.count + 1 }
  }

  @lapses
}

spec fn Client.awaits(self, mirror: Name) -> Bool {
  @mirrors.has(mirror) and every answer in @poll.answers { answer.mirror != mirror }
}

fn Client.silent_mirrors(self) -> List<Name> {
  claim every mirror in result { @awaits(mirror) }
  claim every mirror in @mirrors {
    if @awaits(mirror) { result.has(mirror) }
  }

  @mirrors.filter(mirror => not @poll.answers.any(answer => answer.mirror == mirror))
}

fn Client.is_out_of_retries(self) -> Bool {
  claim result
    == (not @poll.answers.is_empty() and every mirror in @mirrors {
      if @awaits(mirror) { @poll.retries_of(mirror) >= 8 }
    })

  not @poll.answers.is_empty()
    and @silent_mirrors().all(mirror => @poll.retries_of(mirror) >= max_retries)
}

fn Client.finish_poll(edit self, now: Size) {
  claim @verifier.has_judged(old @verifier, old @poll.answers, now)
  claim @lapses_by(now) == (old self).lapses_by(now)

  // This comes first, since a renewal on the tick of an expiry is too late.
  @lapses = @lapses_by(now)
  @rejections.extend(@verifier.review(now, @poll.answers))
  @judged_at = now
  if @verifier.trusted_release(now) is some(release) { @ever_trusted.add(release) }
  @poll = Poll { id: @poll.id + 1 }
}
