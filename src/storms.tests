// Writes random scenarios for the tests of whole runs. Some tests name a seed, so a change to the
// order of the draws would change what they cover.
import random
import ./fixtures { names }
import ./schedules { Renewal }

pub data Storm {
  smallest_roster: Int = 2,
  is_lossy: Bool = true,
  renewal: Renewal? = none,
  has_withdrawals: Bool = false,
}

pub const storm_until = 400
pub const calm_until = 2500

const everyone = "ann bo cy dee eve fay gus"
const undated_lies = "freeze rewind skip tamper pad strip usurp backdoor"

fn Storm.lineup(self, edit rng: random.Rng) -> Text {
  size = @smallest_roster + rng.below(6 - @smallest_roster)
  threshold = size - rng.below((size + 1) / 2)
  "{threshold} of {rng.sample(names(everyone), size).join(" ")}"
}

fn pick(edit rng: random.Rng, choices: Str, count: Size = 1) -> Text {
  rng.sample(names(choices), count).join(" ")
}

// Bursts of rival proposals, releases and outages, and then a calm in which everyone is online.
// The caller adds the `end` line.
pub fn Storm.script(self, seed: Int) -> Text {
  var rng = random.new(seed)
  nodes = "{everyone} honest slow thief laptop server"
  var lines: List<Text> = [
    "maintainers {everyone}",
    "founders {@lineup(edit rng)}",
    "mirror honest",
    "mirror slow lags 300",
    "mirror thief lies {undated_lies} {if @renewal is none { "" } else { "redate" }}",
    "client laptop uses thief slow honest",
    "client server uses honest thief",
    "network delay {1 + rng.below(3)}",
    "network loss {if @is_lossy { rng.below(30) } else { 0 }}%",
    "network repeats {rng.below(30)}%",
    "at 0 laptop sleeps",
  ]

  if @renewal is some(renewal) {
    lines.push("releases renew every {renewal.period} and last {renewal.lifetime}")
  }

  // The thief only gets a key if one is never enough.
  if @smallest_roster > 1 { lines.push("at 0 thief steals {pick(edit rng, everyone)}") }

  for step in 0..60 {
    event = match rng.below(10) {
      0..=2 => "{pick(edit rng, everyone)} proposes {@lineup(edit rng)}"
      3 => "{pick(edit rng, everyone)} releases {step} r{step}"
      4 => "{pick(edit rng, nodes)} sleeps"
      5..=7 => "{pick(edit rng, nodes)} wakes"
      8 => "network splits {pick(edit rng, nodes, 4)}"
      else => "network heals"
    }

    at = step / 6 * 40
    lines.push("at {at} {event}")
    if @has_withdrawals and rng.chance(0.5) {
      lines.push("at {at + rng.below(30)} {pick(edit rng, everyone)} withdraws")
    }
  }

  for node in names(nodes) { lines.push("at {storm_until} {node} wakes") }
  lines.join("\n") + "\nat {storm_until} network heals\n"
}
