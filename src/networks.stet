// The simulated network. It loses, repeats, delays and reorders messages, but never misnames a
// sender.
import random
import ./messages { Message, Outgoing }
import ./rosters { Name }

pub type Percent = Int where 0 <= it <= 100
pub type Delay = Size where it >= 1

// A message takes from 1 to `max_delay` ticks.
pub data Conditions { max_delay: Delay = 1, loss: Percent = 0, repeats: Percent = 0 }

pub data Delivery { sender: Name, recipient: Name, message: Message }

// The serial number breaks ties, so that a run doesn't depend on how the heap is implemented.
type InFlight { due: Int, serial: Int, delivery: Delivery }

fn arrives_first(a: InFlight, b: InFlight) -> Bool { (a.due, a.serial) < (b.due, b.serial) }

pub type Network {
  conditions: Conditions,
  rng: random.Rng,
  in_flight: Heap<InFlight> = Heap(),
  sent: Int = 0,
  offline: Set<Name> = Set(),
  island: Set<Name> = Set(),
}
  // It makes up no messages.
  claim every pub method except [send] {
    every delivery: Delivery {
      if @carries(delivery) { (old self).carries(delivery) }
    }
  }

pub spec fn Network.carries(self, delivery: Delivery) -> Bool {
  any each in @in_flight.items() { each.delivery == delivery }
}

pub fn Network.new(conditions: Conditions, take rng: random.Rng) -> Network {
  Network { conditions, rng }
}

pub fn Network.is_online(self, node: Name) -> Bool { not @offline.has(node) }
pub fn Network.disconnect(edit self, node: Name) { @offline.add(node) }
pub fn Network.reconnect(edit self, node: Name) { @offline.swap_remove(node) }

// Cuts these nodes off from the rest, in place of any earlier split. With none, the network heals.
pub fn Network.split(edit self, island: [Name]) { @island = Set.of(island) }

pub fn Network.reaches_any(self, node: Name, others: [Name]) -> Bool {
  others.any(other => @connects(node, other))
}

pub fn Network.send(edit self, now: Int, sender: Name, take outgoing: List<Outgoing>) {
  claim every delivery: Delivery {
    if @carries(delivery) and not (old self).carries(delivery) {
      delivery.sender == sender and any sent in old outgoing { sent.message == delivery.message }
    }
  }

  for Outgoing { to, message } in take outgoing {
    if not @connects(sender, to) or @happens(@conditions.loss) { continue }

    delivery = Delivery { sender, recipient: to, message }
    if @happens(@conditions.repeats) { @launch(now, delivery) }
    @launch(now, delivery)
  }
}

// The next message that has arrived by now. One whose link is down as it arrives is lost.
pub fn Network.next_arrival(edit self, now: Int) -> Delivery? {
  claim if result is some(delivery) { (old self).carries(delivery) }

  while @in_flight.peek() is some(first) and first.due <= now {
    InFlight { delivery, .. } = try @in_flight.pop(arrives_first)
    if @connects(delivery.sender, delivery.recipient) { return delivery }
  }

  none
}

fn Network.connects(self, one: Name, other: Name) -> Bool {
  @is_online(one) and @is_online(other) and @island.has(one) == @island.has(other)
}

fn Network.happens(edit self, chance: Percent) -> Bool { @rng.below(100) < chance }

fn Network.launch(edit self, now: Int, take delivery: Delivery) {
  claim every each: Delivery {
    if @carries(each) { (old self).carries(each) or each == old delivery }
  }

  due = now + 1 + @rng.below(@conditions.max_delay)
  @sent += 1
  @in_flight.push(InFlight { due, serial: @sent, delivery }, arrives_first)
}
