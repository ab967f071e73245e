// Runs a scenario's nodes on the simulated network, a tick at a time.
import random
import ./ceilings { a_sound_team_never_goes_lower, never_goes_lower }
import ./clients { Client }
import ./endorsements { SigningKey }
import ./facts { Fact, tells }
import ./liars { Liar }
import ./maintainers { Maintainer }
import ./messages { Message, Outgoing }
import ./mirrors { Mirror }
import ./networks { Delivery, Network }
import ./rosters { Lineup, Name }
import ./scenario { Action, Scenario }
import ./schedules { Schedule }
import ./signers { Signer }
import ./unanimity {
  a_sound_team_is_unanimous, are_well_informed, is_true, is_unanimous, is_vouched_for,
}

pub type World {
  pub readonly maintainers: Map<Name, Maintainer> = Map(),
  pub readonly clients: Map<Name, Client> = Map(),
  mirrors: Map<Name, Mirror> = Map(),
  network: Network,
  founders: ProofOnly<Lineup>,
  schedule: ProofOnly<Schedule>,
}
  claim every _, client in @clients { client.verifier.chain.starts_with(@founders) }
  claim every method { @founders == old @founders and @schedule == old @schedule }
  claim every _, client in @clients { client.verifier.schedule == @schedule }
  claim every _, maintainer in @maintainers { maintainer.schedule == @schedule }

  // No client is dropped, or replaced by one that has forgotten what it accepted.
  claim every method {
    every name, earlier in old @clients {
      @clients.get(name) is some(client) and client.continues(earlier)
    }
  }

  // Each maintainer has its own key, in the one signer that it keeps for the whole run.
  claim every name, maintainer in @maintainers { maintainer.signer.name() == name }
  claim every method {
    every name, earlier in old @maintainers {
      @maintainers.get(name) is some(maintainer) and maintainer.continues(earlier)
    }
  }

  // Nothing false is believed or on its way, and so the maintainers agree (see unanimity.stet).
  claim are_well_informed(@maintainers)
  claim every _, maintainer in @maintainers { maintainer.archive.chain.starts_with(@founders) }
  claim carries_the_truth(@network, @maintainers)

  // A mirror only gains a key by an event.
  claim every method except [apply] {
    every name, mirror in @mirrors {
      every owner in mirror.liar.key_owners() { (old self).holds_key(name, owner) }
    }
  }

spec fn carries_the_truth(network: Network, maintainers: Map<Name, Maintainer>) -> Bool {
  every delivery: Delivery {
    if network.carries(delivery) { is_true(maintainers, delivery.sender, delivery.message) }
  }
}

spec fn World.holds_key(self, mirror: Name, owner: Name) -> Bool {
  @mirrors.get(mirror) is some(holder) and holder.liar.key_owners().has(owner)
}

spec fn is_theft(action: Action, mirror: Name, owner: Name) -> Bool {
  action is :steal(thief, victims) and thief == mirror and victims.has(owner)
}

// A mirror holds only its own key, and those that the scenario has it steal.
spec fn World.accounts_for_every_key(self, plan: Scenario) -> Bool {
  every name, mirror in @mirrors {
    every owner in mirror.liar.key_owners() {
      owner == name or any event in plan.events { is_theft(event.action, name, owner) }
    }
  }
}

// The same scenario and seed always give the same result.
pub fn run(plan: Scenario, seed: Int) -> World {
  // Every client is there at the end, and its trust starts from the scenario's founders.
  claim every setup in plan.clients { result.clients.has(setup.name) }
  claim every _, client in result.clients { client.verifier.chain.starts_with(plan.founders) }

  // Clients go by the scenario's lifetime, and nobody renews a version after endorsing a higher
  // one.
  claim every _, client in result.clients { client.verifier.schedule == plan.schedule }
  claim if plan.schedule is :expiring(_) {
    every _, maintainer in result.maintainers { maintainer.signer.never_went_back() }
  }

  claim result.accounts_for_every_key(plan)
  claim is_unanimous(result.maintainers)
  claim never_goes_lower(result.maintainers)

  // A threshold of some roster cleared every release that was published.
  claim every _, maintainer in result.maintainers {
    every release in maintainer.published { is_vouched_for(result.maintainers, :cleared(release)) }
  }

  // The world is never started afresh, and no signer is made later.
  claim World.new.calls.size <= 1
  claim never uses Signer.new except [World.new]

  // Only events make and withdraw proposals.
  claim never uses Maintainer.propose except [World.apply]
  claim never uses Maintainer.withdraw except [World.apply]

  // Every endorsement is on a signer's record, or was made with a key that a mirror holds.
  claim never uses SigningKey.sign except [Signer.endorse, Liar.sign]

  // A retry lasts from one timer to the next. That leaves time for a reply, so nothing is sent
  // again unless it was lost.
  timer_period = 2 * plan.conditions.max_delay + 1
  var world = World(plan, seed), next_event = 0
  for now in 0..=plan.end {
    invariant world.accounts_for_every_key(plan)

    var may_have_cut = false
    while plan.events.get(next_event) is some(event) and event.at == now {
      invariant world.accounts_for_every_key(plan)

      world.apply(now, event.action)
      if event.action is :sleep(_) | :split(_) { may_have_cut = true }
      next_event += 1
    }

    world.deliver_messages(now)
    prove world.accounts_for_every_key(plan)
    is_timer_due = now % timer_period == 0
    if is_timer_due { world.fire_server_timers(now) }
    if is_timer_due or may_have_cut { world.tend_clients(now, is_timer_due) }
  }

  proof a_sound_team_is_unanimous(world.maintainers, plan.founders)
  proof a_sound_team_never_goes_lower(world.maintainers, plan.founders)
  world
}

fn World.new(plan: Scenario, seed: Int) -> World {
  claim result.founders == plan.founders and result.schedule == plan.schedule
  claim every name, mirror in result.mirrors { mirror.liar.key_owners() == [name] }
  claim every setup in plan.clients { result.clients.has(setup.name) }

  network = Network(plan.conditions, random.stream(seed, 0))
  var world = World {
    network,
    founders: proof_only(plan.founders),
    schedule: proof_only(plan.schedule),
  }

  for name in plan.maintainers {
    invariant every _, maintainer in world.maintainers {
      every fact: Fact { not maintainer.relies_on(fact) }
    }

    world.maintainers[name] =
      Maintainer(SigningKey.issue(name), plan.founders, plan.maintainers, plan.schedule)
  }

  for index, setup in plan.mirrors {
    liar = Liar(SigningKey.issue(setup.name), setup.lies, random.stream(seed, index + 1))
    world.mirrors[setup.name] =
      Mirror(plan.founders, plan.maintainers, plan.schedule, setup.lag, liar)
  }

  for setup in plan.clients {
    world.clients[setup.name] = Client(plan.founders, setup.mirrors, plan.schedule)
  }

  world
}

fn World.apply(edit self, now: Size, action: Action) {
  claim every name, mirror in @mirrors {
    every owner in mirror.liar.key_owners() {
      (old self).holds_key(name, owner) or is_theft(action, name, owner)
    }
  }

  // Only a maintainer's own events change its proposal, and a withdrawal touches nobody else.
  claim every name, earlier in old @maintainers {
    @maintainers.get(name) is some(maintainer) and match action {
      :propose(proposer, lineup) if proposer == name => maintainer.proposal == lineup
      :withdraw(proposer) if proposer == name => maintainer.proposal is none
      :withdraw(_) => identical(maintainer, earlier)
      else => maintainer.proposal == earlier.proposal
    }
  }

  match action {
    :sleep(node) => @network.disconnect(node)
    :wake(node) if @network.is_online(node) => {}
    :wake(node) => {
      @network.reconnect(node)
      if edit @clients.get(node) is some(client) { client.on_return() }
    }
    :propose(maintainer, lineup) => @maintainers[maintainer].propose(now, lineup)
    :withdraw(maintainer) => @maintainers[maintainer].withdraw()
    :release(maintainer, release) => @maintainers[maintainer].ask_for_release(release)
    :steal(mirror, victims) => for victim in victims {
      @mirrors[mirror].steal(SigningKey.issue(victim))
    }
    :split(island) => @network.split(island)
    :heal => @network.split([])
  }
}

fn World.deliver_messages(edit self, now: Size) {
  while @network.next_arrival(now) is some(delivery) {
    replies = @hand_to(delivery.recipient, now, delivery.sender, delivery.message)
    @network.send(now, delivery.recipient, replies)
  }
}

fn World.hand_to(
  edit self,
  node: Name,
  now: Size,
  sender: Name,
  message: Message,
) -> List<Outgoing> {
  proved require is_true(@maintainers, sender, message)
  claim every sent in result { is_true(@maintainers, node, sent.message) }

  if edit @maintainers.get(node) is some(maintainer) {
    return maintainer.receive(now, sender, message)
  }

  if edit @mirrors.get(node) is some(mirror) { return mirror.receive(now, sender, message) }
  @clients[node].receive(now, sender, message)
  []
}

// The servers are the maintainers and the mirrors.
fn World.fire_server_timers(edit self, now: Size) {
  for name, edit maintainer in @maintainers {
    if @network.is_online(name) {
      @network.send(now, name, maintainer.on_timer(now))
    } else {
      maintainer.miss_timer()
    }
  }

  for name, mirror in @mirrors {
    if @network.is_online(name) { @network.send(now, name, mirror.on_timer()) }
  }
}

// Fires the clients' timers if they're due, and tells them of outages. It does both in one pass,
// since a second would double the work for many sleeping clients. A sleeper needn't be told, as it
// starts a new poll when it wakes.
fn World.tend_clients(edit self, now: Size, is_timer_due: Bool) {
  for name, edit client in @clients {
    if not @network.is_online(name) { continue }
    if is_timer_due { @network.send(now, name, client.on_timer(now)) }

    // This comes last, since an outage on a timer's tick belongs to the retry that's starting.
    if not @network.reaches_any(name, client.mirrors) { client.on_outage() }
  }
}
