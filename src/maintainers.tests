import ./fixtures { alder, birch, every_100, founders, names, roster, second, third, to_second }

type Team { nodes: Map<Name, Maintainer> }

fn new_node(name: Str, schedule: Schedule = :forever) -> Maintainer {
  Maintainer(SigningKey.issue(name), founders.lineup, names("ann bo cy dee eve fay"), schedule)
}

fn new_team(schedule: Schedule = :forever) -> Team {
  var nodes = Map<Name, Maintainer>()
  for name in names("ann bo cy dee eve fay") { nodes[name] = new_node(name, schedule) }
  Team { nodes }
}

// Runs the nodes that are online, on a perfect network, for long enough to finish what they can.
fn Team.run(edit self, online: Str = "ann bo cy dee eve fay", now: Size = 0) {
  var queue = Deque<(Name, Outgoing)>()
  for _ in 0..20 {
    for name in names(online) {
      for sent in @nodes[name].on_timer(now) { queue.push_back((name, sent)) }
    }

    while queue.pop_front() is some((sender, next)) {
      if not names(online).has(next.to) { continue }
      for sent in @nodes[next.to].receive(now, sender, next.message) {
        queue.push_back((next.to, sent))
      }
    }
  }
}

fn Team.chain_of(self, name: Str) -> List<Roster> {
  @nodes[name].archive.chain.steps.map(step => step.roster)
}

test "a handover waits for enough old and new members, and absentees catch up" {
  var team = new_team()
  team.nodes["ann"].propose(0, second.lineup)
  team.run(each("ann bo cy", "ann dee eve"))
  expect team.chain_of("ann") == [founders]

  team.run("ann cy dee")
  expect team.chain_of("dee") == [founders, second]

  team.run("dee fay")
  expect team.chain_of("fay") == [founders, second]
}

test "three rival proposals don't split the endorsements" {
  var team = new_team()
  for name in names("ann bo cy") {
    team.nodes[name].propose(0, roster(2, "{name} dee eve").lineup)
  }

  team.run()
  expect team.chain_of("ann").size == 2
  expect team.nodes.keys().all(name => team.chain_of(name) == team.chain_of("ann"))
}

test "a proposal whose members never appear blocks nothing" {
  var team = new_team()
  team.nodes["cy"].propose(0, roster(2, "ghost").lineup)
  team.run()
  team.nodes[each("ann", "cy")].propose(0, second.lineup)
  team.run()
  expect team.chain_of("ann") == [founders, second]
}

test "an outsider's proposal waits until it has a seat" {
  var team = new_team()
  team.nodes["dee"].propose(0, third.lineup)
  team.run()
  expect team.chain_of("dee") == [founders]

  team.nodes["ann"].propose(0, second.lineup)
  team.run()
  expect team.chain_of("dee") == [founders, second, third]
}

fn is_endorsed(signer: Str, sender: Str, statement: Statement) -> Bool {
  var node = new_node(signer)
  not node.receive(0, sender, :business(1, :endorse(statement))).is_empty()
}

test is_endorsed {
  "bo", "ann", :succession(founders, second)        => true
  "dee", "ann", :succession(founders, second)       => true
  "fay", "ann", :succession(founders, second)       => false
  "bo", "dee", :succession(founders, second)        => false
  "bo", "ann", :succession(founders, third)         => false
  "bo", "ann", :succession(roster(1, "bo"), second) => false
  "bo", "ann", :release(alder, 1, 0)                => true
  "bo", "ann", :release(alder, 2, 0)                => false
  "dee", "ann", :release(alder, 1, 0)               => false
  "bo", "ann", :clearance(alder)                    => true
  "dee", "ann", :clearance(alder)                   => false
  "bo", "dee", :clearance(alder)                    => false
}

test "business under a past roster is answered with the news" {
  news = Bundle { handovers: [to_second()] }
  var cy = new_node("cy")
  expect cy.receive(0, "dee", :update(news)).is_empty()
  expect cy.receive(0, "ann", :business(1, :endorse(:succession(founders, roster(2, "ann")))))
    == to_one("ann", :update(news))
}

test "a release needs a threshold of sitting members, and a sitting member to ask" {
  var team = new_team()
  team.nodes["ann"].ask_for_release(alder)
  team.nodes["dee"].ask_for_release(birch)
  team.run("ann dee eve fay")
  expect team.nodes["ann"].archive.release is none

  team.run()
  expect team.nodes["fay"].archive.release?.release == alder
}

fn Maintainer.next_petition(edit self, now: Size = 0) -> Statement? {
  @on_timer(now)
    .filter_map(sent => if sent.message is :business(_, :endorse(asked)) { asked } else { none })
    .first()
}

test "a member gives another's release a timer before it collects too, but never holds up its own" {
  statement = each(Statement.clearance(alder), :release(alder, 1, 0))
  var bo = new_node("bo"), cy = new_node("cy")
  _ = bo.receive(0, "ann", :business(1, :endorse(statement)))
  expect bo.next_petition() is none

  // Being asked again doesn't make it wait again.
  _ = bo.receive(0, "ann", :business(1, :endorse(statement)))
  expect bo.next_petition() == statement

  cy.ask_for_release(birch)
  _ = cy.receive(0, "ann", :business(1, :endorse(statement)))
  expect cy.next_petition() == :clearance(birch)
}

test "a new roster renews the newest release, even if it shares no member with the old" {
  var team = new_team()
  team.nodes["ann"].ask_for_release(birch)
  team.nodes[each("ann", "bo")].ask_for_release(alder)
  team.run()
  team.nodes["ann"].propose(0, third.lineup)
  team.run()

  signed = team.nodes["fay"].archive.release else panic("birch was published")
  expect signed.release == birch and signed.backing(third).is_enough()
}

fn Team.copy_at(self, name: Str) -> (Release, Size)? {
  signed = try @nodes[name].archive.release
  (signed.release, signed.date)
}

test "a release is dated by when its endorsements are collected, and not when it's asked for" {
  var team = new_team(every_100)
  team.nodes["ann"].ask_for_release(alder)
  team.run("ann", now: 10)
  team.run(now: 299)
  expect team.copy_at("fay") == (alder, 200)
}

fn team_with_alder() -> Team {
  var team = new_team(every_100)
  team.nodes["ann"].ask_for_release(alder)
  team.run()
  team
}

test "any threshold of the sitting members renews a release unasked, and no fewer" {
  var team = team_with_alder()
  team.run("ann dee eve fay", now: 100)
  expect team.copy_at("fay") == (alder, 0)

  team.run(each("ann bo fay", "bo cy fay"), now: 100)
  expect team.copy_at("fay") == (alder, 100)
  expect team.nodes["bo"].next_petition(199) is none
}

test "a renewal doesn't give way to a release that's only been asked for" {
  var team = team_with_alder()
  _ = team.nodes["bo"].receive(99, "ann", :business(1, :endorse(:clearance(birch))))
  expect team.nodes["bo"].next_petition(100) == :release(alder, 1, 100)
}

// ann's timer fires, and only this member's reply gets through.
fn Team.let_ann_reach(edit self, member: Name, now: Size) {
  for sent in @nodes["ann"].on_timer(now).filter(sent => sent.to == member) {
    for reply in @nodes[member].receive(now, "ann", sent.message) {
      _ = @nodes["ann"].receive(now, member, reply.message)
    }
  }
}

test "a release is published and renewed even if each endorsement takes longer than a lifetime" {
  var team = new_team(every_100)
  team.nodes["ann"].ask_for_release(alder)
  for index, member in names("ann bo ann bo") { team.let_ann_reach(member, 1000 * index) }
  expect team.copy_at("ann") == (alder, 1000)

  for index, member in names("ann ann ann bo") { team.let_ann_reach(member, 4000 + 1000 * index) }
  expect team.copy_at("ann") == (alder, 4000)
}

test "a renewal that an outage held up doesn't delay the present one" {
  var team = team_with_alder()
  for now in [100, 200, 900] { team.let_ann_reach("ann", now) }
  team.let_ann_reach("bo", 900)
  expect team.copy_at("ann") == (alder, 900)
}

test "a member who missed a higher version can't renew the lower one" {
  var team = team_with_alder()
  team.nodes["bo"].ask_for_release(birch)
  team.run("bo cy", now: 50)

  renewal = Statement.release(alder, 1, 100)
  expect team.nodes["ann"].next_petition(100) == renewal
  expect team.nodes[each("bo", "cy")].receive(100, "ann", :business(1, :endorse(renewal)))
    .is_empty()
}
