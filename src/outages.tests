// Whole runs in which, for a while, no mirror can reach a machine.
import random
import ./audit { Verdict }
import ./outcomes { Outcome, ticks_per_retry }

const opening = """
  maintainers ann bo cy dee eve
  founders 2 of ann bo cy
  mirror hub
  mirror dead
  at 0 dead sleeps
  at 0 bo releases 1 alder
  """

fn play(rest: Str, seed: Int = 1) -> Outcome { Outcome("{opening}\n{rest}", seed) }

// The laptop misses a handover, either asleep or in its first cut. Its link then keeps failing.
fn expect_no_deception(seed: Int) {
  var rng = random.new(seed)
  delay = rng.between(1, 4)
  retry = ticks_per_retry(delay)
  cut = 200 + rng.below(if rng.chance(0.2) { 10 * retry } else { 2 * retry })
  handover = if rng.chance(0.5) { 100 } else { cut }

  // By then hub has the handover.
  theft = handover + 6 * retry

  // Hearing a usurper beside an honest mirror halts any machine.
  (lie, fate) = if rng.chance(0.5) { ("backdoor", Verdict.up_to_date) } else { ("usurp", :halted) }
  var script = """
    mirror thief lies {lie}
    client laptop uses hub thief {if rng.chance(0.5) { "dead" } else { "" }}
    network delay {delay}
    network repeats {rng.below(30)}%
    at 0 laptop sleeps
    at 0 thief sleeps
    at 200 laptop wakes
    at {cut} network splits laptop
    at {handover} ann proposes 2 of cy dee eve
    at {theft} thief steals ann bo
    at {theft} thief wakes

    """
  long_cuts = rng.float()
  var at = max(cut, theft)
  for _ in 0..rng.below(40) {
    at += 1 + rng.below(if rng.chance(long_cuts) { 20 * retry } else { retry })
    script.add("at {at} network heals\n")
    at += 1 + rng.below(retry + 1)
    script.add("at {at} network splits laptop\n")
  }

  script.add("at {at + 1} network heals\nend {at + 12 * retry}")
  expect play(script, seed).verdict("laptop") == fate
}

test "however its own link fails, departed keys don't deceive a machine" (seed: u32) {
  set_time_limit(120s)
  for offset in 0..10 { expect_no_deception(10 * Int(seed) + offset) }
}

test "a dead mirror is left out once it has been asked nine times with another in reach" (
  seed: u32,
) {
  retry = ticks_per_retry(1)
  var rng = random.new(seed), asked = 0, now = 30
  var script = "client laptop uses hub dead\nat 0 laptop sleeps\nat 30 laptop wakes\n"
  while asked < 9 {
    if rng.chance(0.6) {
      asked += 1
      now += retry
      continue
    }

    // An outage takes at least a tick out of each of these retries.
    retries = if rng.chance(0.7) { 1 } else { rng.between(2, 30) }
    start = now + rng.below(retry)
    now += retry * retries
    end = max(start + 1, now - rng.below(retry))
    script.add(
      if rng.chance(0.5) {
        "at {start} network splits laptop\nat {end} network heals\n"
      } else {
        "at {start} hub sleeps\nat {end} hub wakes\n"
      }
    )
  }

  expect play("{script}end {now - 1}").verdict("laptop") == :behind
  expect play("{script}end {now}").verdict("laptop") == :up_to_date
}
