// A scenario says which nodes there are, and what happens to them. README.md gives its syntax.
import ./endorsements { Release }
import ./liars { Lie }
import ./networks { Conditions, Delay, Percent }
import ./rosters { Lineup, Name }
import ./schedules { Renewal, Schedule }

pub data MirrorSetup { name: Name, lag: Size = 0, lies: List<Lie> = [] }
pub data ClientSetup { name: Name, mirrors: List<Name> }

pub type Action =
  | sleep(node: Name)
  | wake(node: Name)
  | propose(maintainer: Name, Lineup)
  | withdraw(maintainer: Name)
  | release(maintainer: Name, Release)
  | steal(mirror: Name, victims: List<Name>)
  | split(island: List<Name>)
  | heal

pub data Event { at: Size, action: Action }

// Only `parse` makes one, so every name in it is declared, and has the right role.
pub type Scenario {
  pub readonly maintainers: List<Name>,
  pub readonly founders: Lineup,
  pub readonly schedule: Schedule,
  pub readonly mirrors: List<MirrorSetup>,
  pub readonly clients: List<ClientSetup>,
  pub readonly conditions: Conditions,
  pub readonly events: List<Event>,  // by time, and then as they were written
  pub readonly end: Size,
}

pub data ScenarioError { message: Text }

pub fn parse(text: Str) -> Scenario {
  var draft = Draft {}
  for index, line in text.lines() {
    (content, _) = line.cut('#')
    draft.read_line(content.words().list()) catch e { fail error("line {index + 1}: {e.message}") }
  }

  draft.finish()
}

fn error(take message: Text) -> ScenarioError { ScenarioError { message } }

type Role = maintainer | mirror | client

type Draft {
  roles: Map<Name, Role> = Map(),
  founders: Lineup? = none,
  schedule: Schedule = :forever,
  mirrors: List<MirrorSetup> = [],
  clients: List<ClientSetup> = [],
  conditions: Conditions = Conditions {},
  events: List<Event> = [],
  versions: Set<Int> = Set(),
  end: Size? = none,
}

fn Draft.finish(take self) -> Scenario {
  founders = @founders else fail error("there's no `founders` line")
  end = @end else fail error("there's no `end` line")
  if @events.first_where(event => event.at > end) is some(late) {
    fail error("the event at {late.at} is after the end, at {end}")
  }

  Scenario {
    maintainers: @roles.keys().filter(name => @roles[name] == :maintainer),
    founders,
    schedule: @schedule,
    mirrors: @mirrors,
    clients: @clients,
    conditions: @conditions,
    events: @events.sorted_by(event => event.at),
    end,
  }
}

fn Draft.read_line(edit self, words: [Str]) {
  match words {
    [] => {}
    ["maintainers", _, ..] => for name in words[1..] { @declare(name, :maintainer) }
    ["founders", ..] if @founders is not none => fail error("there's already a `founders` line")
    ["founders", ..] => @founders = @lineup(words[1..])
    ["releases", ..] if @schedule is not :forever => fail error("there's already a `releases` line")
    ["releases", ..] => @schedule = :expiring(renewal(words[1..]))
    ["mirror", name, ..] => {
      @declare(name, :mirror)
      @mirrors.push(mirror_setup(name, words[2..]))
    }
    ["client", name, "uses", _, ..] => {
      @declare(name, :client)
      @clients.push(ClientSetup { name, mirrors: @nodes(words[3..], :mirror) })
    }
    ["network", "delay", ticks] => {
      @conditions.max_delay = Delay.of(number(ticks)) else fail error("a delay is at least 1 tick")
    }
    ["network", "loss", chance] => @conditions.loss = percent(chance)
    ["network", "repeats", chance] => @conditions.repeats = percent(chance)
    ["at", tick, ..] => {
      at = number(tick)
      action = @action(words[2..])
      @events.push(Event { at, action })
    }
    ["end", _] if @end is not none => fail error("there's already an `end` line")
    ["end", tick] => @end = number(tick)
    else => fail error("can't understand `{words.join(" ")}`")
  }
}

fn renewal(words: [Str]) -> Renewal {
  ["renew", "every", period_digits, "and", "last", lifetime_digits] =
    words else fail error("expected `releases renew every TICKS and last TICKS`")
  (period, lifetime) = (number(period_digits), number(lifetime_digits))
  if period < 1 { fail error("a period is at least 1 tick") }
  if lifetime <= period { fail error("a release has to last longer than the period") }
  Renewal { period, lifetime }
}

fn mirror_setup(name: Str, words: [Str]) -> MirrorSetup {
  match words {
    [] => MirrorSetup { name }
    ["lags", ticks] => MirrorSetup { name, lag: number(ticks) }
    ["lies", _, ..] => MirrorSetup { name, lies: words[1..].map(lie) }
    ["lags", ticks, "lies", _, ..] => MirrorSetup {
      name,
      lag: number(ticks),
      lies: words[3..].map(lie),
    }
    else => fail error("expected `mirror NAME [lags TICKS] [lies LIE...]`")
  }
}

fn lie(word: Str) -> Lie {
  Lie.from_name(word)
    else fail error("`{word}` isn't one of the lies: {Lie.all.map(known => known.name).join(" ")}")
}

fn Draft.action(edit self, words: [Str]) -> Action {
  match words {
    [name, "sleeps"] => :sleep(@node(name))
    [name, "wakes"] => :wake(@node(name))
    [name, "proposes", ..] => :propose(@node(name, :maintainer), @lineup(words[2..]))
    [name, "withdraws"] => :withdraw(@node(name, :maintainer))
    [name, "releases", digits, title] => {
      version = number(digits)
      if not @versions.add(version) { fail error("version {version} is released twice") }
      :release(@node(name, :maintainer), Release { version, name: printable(title) })
    }
    [name, "steals", _, ..] => :steal(@node(name, :mirror), @nodes(words[2..], :maintainer))
    ["network", "splits", _, ..] => :split(@nodes(words[2..]))
    ["network", "heals"] => :heal
    else => fail error("can't understand the event `{words.join(" ")}`")
  }
}

fn Draft.lineup(self, words: [Str]) -> Lineup {
  [digits, "of", _, ..] = words else fail error("expected a roster such as `2 of ann bo cy`")
  threshold = number(digits)
  members = @nodes(words[2..], :maintainer)
  Lineup(threshold, members) catch e { fail error(e.message) }
}

fn Draft.declare(edit self, name: Str, role: Role) {
  if @roles.get(name) is some(taken) { fail error("{name} is already a {taken.name}") }
  @roles[printable(name)] = role
}

fn Draft.node(self, name: Str, needed: Role? = none) -> Name {
  role = @roles.get(name) else fail error("{name} hasn't been declared")
  if needed is some(other) and other != role {
    fail error("{name} is a {role.name}, and not a {other.name}")
  }

  name
}

fn Draft.nodes(self, names: [Str], needed: Role? = none) -> List<Name> {
  names.map(name => @node(name, needed))
}

fn printable(name: Str) -> Text {
  if name.chars.any(c => c.is_unsafe_to_print()) { fail error("a name has a control character") }
  name
}

fn number(word: Str) -> Size {
  if word.to_int() is some(value) and Size.of(value) is some(size) { return size }
  fail error("expected a whole number from 0 to 2^56, but found `{word}`")
}

fn percent(word: Str) -> Percent {
  if word.strip_suffix("%")?.to_int() is some(value) and Percent.of(value) is some(chance) {
    return chance
  }

  fail error("expected a chance from 0% to 100%, but found `{word}`")
}
