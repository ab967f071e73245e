// A mirror copies the maintainers' archive, and serves it to clients after its lag, perhaps with
// lies.
import ./archives { Archive }
import ./bundles { Bundle }
import ./liars { Liar }
import ./messages { Message, Outgoing, to_each, to_one }
import ./rosters { Lineup, Name }
import ./schedules { Schedule }
import ./endorsements { SigningKey }

type Delayed { due: Int, bundle: Bundle }

pub type Mirror {
  maintainers: List<Name>,
  schedule: Schedule,
  lag: Size,
  fetched: Archive,
  delayed: Deque<Delayed> = Deque(),
  served: Archive,
  pub readonly liar: Liar,
}
  // No message brings it a key.
  claim every method except [steal] { @liar.key_owners() == (old @liar).key_owners() }

pub fn Mirror.new(
  founders: Lineup,
  take maintainers: List<Name>,
  schedule: Schedule,
  lag: Size,
  take liar: Liar,
) -> Mirror {
  Mirror { maintainers, schedule, lag, fetched: Archive(founders), served: Archive(founders), liar }
}

pub fn Mirror.steal(edit self, take key: SigningKey) {
  claim @liar.key_owners() == (old @liar).key_owners() + [(old key).owner]

  @liar.steal(key)
}

pub fn Mirror.on_timer(self) -> List<Outgoing> {
  to_each(@maintainers, :fetch(@fetched.chain.steps.size))
}

pub fn Mirror.receive(edit self, now: Size, sender: Name, message: Message) -> List<Outgoing> {
  // Its lies only go into answers, which maintainers ignore.
  claim every sent in result { sent.message is :answer(_, _) }

  // This isn't left until a client asks, or renewals would pile up while they all sleep.
  @catch_up(now)
  match message {
    :update(bundle) => {
      if @fetched.absorb(bundle) { @delayed.push_back(Delayed { due: now + @lag, bundle }) }
      []
    }
    :query(poll, after) => {
      to_one(sender, :answer(poll, @liar.answer(@served, after, @schedule.date_at(now))))
    }
    else => []
  }
}

fn Mirror.catch_up(edit self, now: Int) {
  while @delayed.first() is some(next) and next.due <= now {
    @served.absorb(next.bundle)
    _ = @delayed.pop_front()
  }
}
