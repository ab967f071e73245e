// Whole runs in which a proposal is withdrawn or replaced in the middle of its vote.
import random
import ./fixtures { alder, founders, names, roster, second }
import ./outcomes { Outcome }
import ./rosters { Roster }

// ann asks for promises at 12 and votes at 14. The votes are cast at 15, and she counts them at 16.
const opening = """
  maintainers ann bo cy dee eve fay
  founders 2 of ann bo cy
  releases renew every 100 and last 250
  mirror hub
  client laptop uses hub
  at 10 ann proposes 2 of cy dee eve
  at 20 cy releases 1 alder
  end 1000
  """

// Whatever the chain comes to, the release has to be published and renewed to the end.
fn chain_after(events: Str) -> List<Roster> {
  outcome = Outcome("{opening}\n{events}")
  expect outcome.published() == alder
  outcome.expect_clients_up_to_date()
  outcome.chain()
}

test "a proposal that's withdrawn before it's chosen doesn't take over" {
  expect chain_after("at {each(10..=16)} ann withdraws") == [founders]
}

test "votes for a withdrawn proposal don't bind a later one, hers or anyone's" {
  at = each(10..=16)
  events = """
    at {at} ann withdraws
    at {at} dee sleeps
    at {at} eve sleeps
    at {each(at, 300)} {each("ann", "bo")} proposes 2 of bo cy fay
    """
  expect chain_after(events) == [founders, roster(2, "bo cy fay")]
}

test "the same lineup can be proposed again at any stage" {
  at = each(10..=16)
  events = "at {at} ann withdraws\nat {each(at, 300)} ann proposes 2 of cy dee eve"
  expect chain_after(events) == [founders, second]
}

test "a withdrawal that's made out of reach frees the voters when its maintainer returns" {
  (leaves, returns) = each(("ann sleeps", "ann wakes"), ("network splits ann", "network heals"))
  events = """
    at {each(10..=16)} {leaves}
    at 50 ann withdraws
    at 100 {returns}
    at 200 ann sleeps
    at 300 bo proposes 2 of bo cy fay
    """
  expect chain_after(events) == [founders, roster(2, "bo cy fay")]
}

test "a voter who slept through a withdrawal is told when it wakes" {
  events = """
    at 16 ann withdraws
    at 16 cy sleeps
    at 100 cy wakes
    at 200 ann sleeps
    at 300 bo proposes 2 of bo cy fay
    """
  expect chain_after(events) == [founders, roster(2, "bo cy fay")]
}

test "votes that a rival took up lapse once both have withdrawn" {
  events = """
    at 16 ann sleeps
    at 30 bo proposes 2 of ann bo
    at 34 bo withdraws
    at 50 ann withdraws
    at 100 ann wakes
    at 300 bo proposes 2 of bo cy fay
    """
  expect chain_after(events) == [founders, roster(2, "bo cy fay")]
}

test "a rival who withdraws doesn't cancel the proposal that it took up" {
  events = """
    at 16 ann sleeps
    at 30 bo proposes 2 of ann bo
    at {each(30..=36)} bo withdraws
    at 100 ann wakes
    """
  expect chain_after(events) == [founders, second]
}

test "a withdrawal is too late once the proposal is chosen, and doesn't hold up the chain" {
  events = "at {each(17..=20)} ann withdraws\nat 300 cy proposes 2 of bo cy fay"
  expect chain_after(events) == [founders, second, roster(3, "bo cy fay")]
}

test "a rival who finds votes doesn't wait to hear whether they were withdrawn" {
  events = "at 16 ann sleeps\nat 50 ann withdraws\nat 300 cy proposes 2 of bo cy fay"
  expect chain_after(events) == [founders, second, roster(3, "bo cy fay")]
}

// The founders keep changing their minds, and sleep at any time.
test "replacing a proposal does just what withdrawing it and then proposing does" (seed: u32) {
  var rng = random.new(seed), replacing = "", withdrawing = ""
  for name in names("ann bo cy") {
    sleeps = 10 + rng.below(20)
    nap = "at {sleeps} {name} sleeps\nat {sleeps + rng.below(30)} {name} wakes\n"
    replacing.add(nap)
    withdrawing.add(nap)

    // cy stays, to see his release through.
    stayers = if name == "cy" { "cy" } else { "cy {name}" }
    var at = 10
    for newcomer in names("dee eve fay") {
      at += rng.below(20)
      proposal = "at {at} {name} proposes 2 of {stayers} {newcomer}\n"
      replacing.add(proposal)
      withdrawing.add("at {at} {name} withdraws\n{proposal}")
    }
  }

  expect chain_after(replacing) == chain_after(withdrawing)
}

test "a replacement is in time until the first proposal is chosen" {
  at = each(10..=18)
  expect chain_after("at {at} ann proposes 2 of bo cy fay")
    == [founders, if at <= 16 { roster(2, "bo cy fay") } else { second }]
}

test "proposing the pending lineup again doesn't set its vote back" {
  expect chain_after("at {each(15, 16)} ann proposes 2 of cy dee eve\nat 17 ann withdraws")
    == [founders, second]
}

// Only the proposer votes for her lineup, and she and the rival then have to decide alone. He has
// changed his mind once, so that his ballot is above hers.
test "no rival learns of a vote from the one who withdrew it, whichever of them asks first" {
  (proposer, rival) = each(("ann", "bo"), ("bo", "ann"))
  (leaves, returns) =
    each(("{proposer} sleeps", "{proposer} wakes"), ("network splits {proposer}", "network heals"))
  events = """
    at 10 ann withdraws
    at 10 {proposer} proposes 2 of cy dee eve
    at 15 {rival} sleeps
    at 15 cy sleeps
    at 20 {leaves}
    at 50 {proposer} {each("withdraws", "proposes 2 of bo cy fay")}
    at 60 {rival} wakes
    at 70 {rival} proposes 1 of {rival}
    at 80 {rival} proposes 2 of bo cy fay
    at {each(99..102)} {returns}
    at 200 cy wakes
    """
  expect chain_after(events) == [founders, roster(2, "bo cy fay")]
}
