import random
import ./endorsements { SigningKey }
import ./fixtures { alder, founders, names, signed_release, to_second }

test "a mirror serves what it has fetched once its lag has passed" {
  news = Bundle { handovers: [to_second()], release: signed_release(alder, 2, "cy dee") }
  truthful = Liar(SigningKey.issue("slow"), [], random.new(1))
  var mirror = Mirror(founders.lineup, names("ann bo"), :forever, 50, truthful)
  expect mirror.on_timer() == to_each(names("ann bo"), :fetch(1))
  expect mirror.receive(10, "ann", :update(news)).is_empty()
  expect mirror.on_timer() == to_each(names("ann bo"), :fetch(2))

  expect mirror.receive(59, "laptop", :query(7, 1)) == to_one("laptop", :answer(7, Bundle {}))
  expect mirror.receive(60, "laptop", :query(8, 1)) == to_one("laptop", :answer(8, news))
}
