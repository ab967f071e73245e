import ./messages { to_one }

// Sends numbered messages at tick 0, and returns the numbers that have arrived by the given tick.
fn Network.carry(edit self, sender: Str, recipient: Str, count: Size, until: Int) -> List<Int> {
  for number in 0..count { @send(0, sender, to_one(recipient, :fetch(number))) }

  var arrived = List<Int>()
  while @next_arrival(until)?.message is some(:fetch(number)) { arrived.push(number) }
  arrived
}

fn arrivals(conditions: Conditions, until: Int) -> List<Int> {
  var network = Network(conditions, random.new(1))
  network.carry("a", "b", 1000, until)
}

test "a perfect network delivers everything in order, a tick later" {
  expect arrivals(Conditions {}, 0).is_empty()
  expect arrivals(Conditions {}, 1) == List.filled_by(1000, number => Int(number))
}

test "a bad network loses, repeats and reorders" {
  expect arrivals(Conditions { loss: 100 }, 1).is_empty()
  expect 650 < arrivals(Conditions { loss: 30 }, 1).size < 750
  expect arrivals(Conditions { repeats: 100 }, 1).size == 2000

  delayed = arrivals(Conditions { max_delay: 5 }, 5)
  expect delayed.size == 1000 and not delayed.is_sorted()
}

test "nothing crosses a split, or reaches a node that's offline" {
  var network = Network(Conditions {}, random.new(1))
  network.split(["a", "b"])
  expect network.carry("a", "b", 1, 1) == [0] and network.carry("c", "d", 1, 1) == [0]
  expect network.carry("a", "c", 1, 1).is_empty()

  network.split([])
  network.disconnect("c")
  expect network.carry("a", "c", 1, 1).is_empty()

  network.reconnect("c")
  expect network.carry("a", "c", 1, 1) == [0]
}
