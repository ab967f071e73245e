import random
import ./bundles { Bundle }
import ./fixtures {
  alder, birch, every_100, founders, names, signed_release, third, to_second, to_third,
}

fn new_client() -> Client { Client(founders.lineup, names("honest liar"), :forever) }

fn the_truth() -> Bundle {
  Bundle { handovers: [to_second(), to_third()], release: signed_release(alder, 3, "dee eve") }
}

fn the_lie() -> Bundle { Bundle { release: signed_release(birch, 1, "ann bo") } }

test "a client trusts nothing until every mirror has answered" {
  var client = new_client()
  expect client.on_timer(0) == to_each(names("honest liar"), :query(1, 1))

  // Neither a repeat nor a stranger stands in for the silent mirror.
  for sender in names("liar liar stranger") { client.receive(0, sender, :answer(1, the_lie())) }
  expect client.verifier.held is none
  expect client.on_timer(0) == to_each(names("honest"), :query(1, 1))

  client.receive(0, "honest", :answer(1, the_truth()))
  expect client.verifier.trusted_release(0) == alder
  expect client.rejections.map(rejection => rejection.mirror) == names("liar")
  expect client.on_timer(0) == to_each(names("honest liar"), :query(2, 3))
}

test "a silent mirror gets eight retries from the first answer, however late, and is left out" {
  var client = new_client()
  for _ in 0..each(1..20) { _ = client.on_timer(0) }
  client.receive(0, "honest", :answer(1, the_truth()))
  for _ in 0..8 {
    expect client.on_timer(0) == to_each(names("liar"), :query(1, 1))
  }

  expect client.on_timer(0) == to_each(names("honest liar"), :query(2, 3))
  expect client.verifier.chain.latest() == third
}

test "answers from before an absence are forgotten" {
  var client = new_client()
  client.receive(0, "honest", :answer(1, Bundle {}))
  client.on_return()
  client.receive(0, "honest", :answer(1, Bundle {}))
  client.receive(0, "liar", :answer(2, the_lie()))
  expect client.verifier.held is none
  expect client.on_timer(0) == to_each(names("honest"), :query(2, 1))
}

fn Client.lose_link(edit self, retries: Int) {
  for _ in 0..retries {
    @on_outage()
    _ = @on_timer(0)
  }
}

test "a mirror that answered before an outage gets eight retries after it, however late it came" {
  var client = Client(founders.lineup, names("honest liar dead"), :forever)
  client.receive(0, "honest", :answer(1, Bundle {}))
  for _ in 0..each(0..=8) { _ = client.on_timer(0) }
  client.lose_link(each(1, 100))

  client.receive(0, "honest", :answer(1, Bundle {}))
  client.receive(0, "liar", :answer(client.poll.id, the_lie()))
  for _ in 0..8 {
    expect client.on_timer(0).map(sent => sent.to) == names("honest dead")
  }

  expect client.verifier.held is none

  client.receive(0, "honest", :answer(client.poll.id, the_truth()))
  _ = client.on_timer(0)
  expect client.ever_trusted == Set.of([alder])
}

test "if a mirror stays silent after an outage, its answer counts unless the outage was long" {
  (retries, trusted) = each((1, alder), (8, alder), (9, birch))
  var client = new_client()
  client.receive(0, "honest", :answer(1, the_truth()))
  client.lose_link(retries)
  client.receive(0, "liar", :answer(client.poll.id, the_lie()))
  for _ in 0..9 { _ = client.on_timer(0) }
  expect client.ever_trusted == Set.of([trusted])
}

test "short outages don't add up to a long one" {
  var client = new_client()
  client.receive(0, "honest", :answer(1, the_truth()))
  for _ in 0..9 {
    client.lose_link(8)
    client.receive(0, "liar", :answer(client.poll.id, the_lie()))
    _ = client.on_timer(0)
  }

  expect client.ever_trusted == Set.of([alder])
}

test "a fresh answer replaces the one from before an outage" {
  var client = Client(founders.lineup, names("hub dead"), :forever)
  client.hear(0, alder_dated(0))
  client.lose_link(1)
  client.hear(0, Bundle { release: signed_release(birch, 1, "ann bo") })
  for _ in 0..9 { _ = client.on_timer(0) }
  expect client.ever_trusted == Set.of([birch]) and client.rejections.is_empty()
}

fn Client.hear(edit self, now: Size, bundle: Bundle) {
  @receive(now, "hub", :answer(@poll.id, bundle))
}

fn alder_dated(date: Size) -> Bundle {
  Bundle { release: signed_release(alder, 1, "ann bo", date) }
}

// Its release expires at 250.
fn trusting_client() -> Client {
  var client = Client(founders.lineup, names("hub"), every_100)
  client.hear(10, alder_dated(0))
  client
}

fn lapses_if_renewed(at: Size, end: Size) -> Lapses? {
  var client = trusting_client()
  client.hear(at, alder_dated(200))
  client.lapses_by(end)
}

test lapses_if_renewed {
  249, 449  => none
  249, 450  => Lapses { count: 1, first: 450 }
  250, 250  => Lapses { count: 1, first: 250 }
  250, 9000 => Lapses { count: 2, first: 250 }
  450, 9000 => Lapses { count: 1, first: 250 }
}

test "it's only a lapse if the release was still trusted when it expired" {
  (at, lapses) = each((249, none), (250, some(Lapses { count: 1, first: 250 })))
  var client = trusting_client()
  client.hear(at, Bundle { handovers: [to_second()] })
  expect client.lapses_by(900) == lapses
}

test "trust and lapses match a model that looks at every tick" (seed: u32) {
  var rng = random.new(seed), client = trusting_client(), expiry = 250, lapses = List<Int>()
  for now in 11..2000 {
    if now == expiry { lapses.push(now) }

    // A mirror now and then serves one of the last four dates, sometimes just as a copy expires.
    if now % 25 == 0 and rng.chance(0.3) {
      date = 100 * max(now / 100 - rng.below(4), 0)
      client.hear(now, alder_dated(date))
      if now < date + 250 { expiry = max(expiry, date + 250) }
    }

    expect (client.verifier.trusted_release(now) == alder) == (now < expiry)
    expect client.lapses_by(now)
      == lapses.first().map(first => Lapses { count: lapses.size, first })
  }
}
