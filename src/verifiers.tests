import ./fixtures {
  alder, birch, every_100, founders, handover, roster, second, signed_release, third, to_second,
  to_third,
}

fn answer(
  mirror: Str,
  handovers: [Frozen<Handover>],
  release: Frozen<SignedRelease>? = none,
) -> Answer {
  Answer { mirror, bundle: Bundle { handovers, release } }
}

fn Verifier.offer(edit self, release: Release, signers: Str, under: Int = 1) -> List<Rejected> {
  @review(0, [answer("m", [], signed_release(release, under, signers))]).map(each => each.rejected)
}

test "one honest answer exposes a release by departed maintainers, whichever comes first" {
  honest = answer("honest", [to_second(), to_third()], signed_release(alder, 3, "dee fay"))
  liar = answer("liar", [], signed_release(birch, 1, "bo ann bo mallory"))
  var verifier = Verifier(founders.lineup, :forever)

  reason = ReleaseRefusal.too_few_backers(Tally { backers: 0, needed: 2 }, ["ann", "bo"])
  expect verifier.review(0, each([honest, liar], [liar, honest]))
    == [Rejection { mirror: "liar", rejected: :release(birch, reason) }]
  expect verifier.chain.latest() == third and verifier.trusted_release(0) == alder
}

test "the good steps of an answer are kept, and what follows a bad one is dropped" {
  var verifier = Verifier(founders.lineup, :forever)
  expect verifier.review(0, [answer("liar", [to_second(), to_second(), to_third()])])
    == [Rejection { mirror: "liar", rejected: :roster(second, :not_newer(2)) }]
  expect verifier.chain.latest() == second
}

test "a bad step doesn't hold up another mirror's chain" {
  var verifier = Verifier(founders.lineup, :forever)
  expect verifier.review(0, [answer("liar", [to_third()]), answer("m", [to_second(), to_third()])])
    == [Rejection { mirror: "liar", rejected: :roster(third, :skips(2)) }]
  expect verifier.chain.latest() == third
}

test "trust in a release ends when its backers leave, and returns when it's renewed" {
  var verifier = Verifier(founders.lineup, :forever)
  expect verifier.offer(birch, "bo cy").is_empty() and verifier.trusted_release(0) == birch

  expect verifier.review(0, [answer("m", [to_second()])]).is_empty()
  expect verifier.trusted_release(0) is none

  // The gap is no chance to slip in an older release.
  expect verifier.offer(alder, "cy dee") == [:release(alder, :not_newer(2))]
  expect verifier.offer(birch, "cy dee", under: 2).is_empty()
    and verifier.trusted_release(0) == birch
}

test "a release's endorsements can't be passed off as a later roster's" {
  relabeled = SignedRelease { ..signed_release(alder, 1, "cy dee").value, roster_number: 2 }
  var verifier = Verifier(founders.lineup, :forever)
  reason = ReleaseRefusal.too_few_backers(Tally { backers: 0, needed: 2 }, [])
  expect verifier.review(0, [answer("liar", [to_second()], Frozen.of(relabeled))])
    == [Rejection { mirror: "liar", rejected: :release(alder, reason) }]
}

// This roster keeps a threshold of the founders, so their endorsements satisfy both.
fn verifier_at_an_overlapping_roster(schedule: Schedule = :forever) -> Verifier {
  var verifier = Verifier(founders.lineup, schedule)
  step = handover(founders, roster(2, "ann bo dee"), "ann bo")
  expect verifier.review(0, [answer("m", [step])]).is_empty()
  verifier
}

const twin = Release { ..birch, name: "twin" }

// What a client that holds birch under one roster makes of an offer.
fn against_birch(held_under: Int, release: Release, under: Int, signers: Str) -> ReleaseRefusal? {
  var verifier = verifier_at_an_overlapping_roster()
  expect verifier.offer(birch, "ann bo", held_under).is_empty()
  rejected = verifier.offer(release, signers, under)
  expect verifier.trusted_release(0) == if rejected.is_empty() { release } else { birch }
  if rejected.first() is some(:release(_, reason)) { reason } else { none }
}

test against_birch {
  1, alder, 2, "ann bo"                                 => none
  1, twin, 2, "ann bo"                                  => none
  1, alder, 1, "ann bo"                                 => :not_newer(2)
  2, alder, 2, "ann bo"                                 => :not_newer(2)
  2, twin, 1, "ann bo"                                  => :not_newer(2)
  2, birch, 1, "ann bo"                                 => none
  2, Release { version: 3, name: "cedar" }, 1, "ann bo" => none
  1, alder, 3, "ann bo"                                 => :needs_roster(3)
  1, birch, 9, "ann bo"                                 => :needs_roster(9)
  1, birch, 0, "ann bo"                                 => :needs_roster(0)
  1, alder, 3, "bo cy"                                  => :too_few_backers(Tally { backers: 1, needed: 2 }, ["cy"])
}

test "replaying a release from before its renewal doesn't let a lower version in" {
  var verifier = verifier_at_an_overlapping_roster()
  for under in [2, 1] { expect verifier.offer(birch, "ann bo", under).is_empty() }
  expect verifier.offer(alder, "ann bo", 2) == [:release(alder, :not_newer(2))]
}

test "another release with the accepted version is refused" {
  var verifier = Verifier(founders.lineup, :forever)
  expect verifier.offer(birch, "ann bo").is_empty()
  expect verifier.offer(twin, "ann bo") == [:release(twin, :not_newer(2))]
}

test "two valid successors halt the client for good" {
  usurpers = roster(2, "mallory")
  coup = handover(founders, usurpers, "ann bo mallory")
  var verifier = Verifier(founders.lineup, :forever)
  expect verifier.offer(alder, "ann bo").is_empty()

  expect verifier.review(0, [answer("liar", [coup]), answer("m", [to_second()])]).is_empty()
  expect verifier.fork == Fork { one: usurpers, other: second }

  expect verifier.review(0, [answer("liar", [coup])]).is_empty()
  expect verifier.offer(birch, "ann bo") == [:release(birch, :chain_is_forked)]
  expect verifier.chain.latest() == founders and verifier.trusted_release(0) is none
}

test "keys stolen from a roster that the client has passed can't halt it" {
  coup = handover(founders, roster(2, "mallory"), "ann bo mallory")
  var verifier = Verifier(founders.lineup, :forever)
  expect verifier.review(0, [answer("m", [to_second()])]).is_empty()
  expect verifier.review(0, [answer("liar", [coup])])
    == [Rejection { mirror: "liar", rejected: :roster(coup.roster, :not_newer(2)) }]
  expect verifier.fork is none
}

test "no answers change nothing" {
  var verifier = Verifier(founders.lineup, :forever)
  expect verifier.review(0, []).is_empty() and verifier == Verifier(founders.lineup, :forever)
}

fn Verifier.refusal_at(edit self, now: Size, signed: Frozen<SignedRelease>) -> ReleaseRefusal? {
  rejections = @review(now, [answer("m", [], signed)])
  if rejections.first()?.rejected is some(:release(_, reason)) { reason } else { none }
}

// It holds a copy of birch that expires at 450.
fn verifier_with_dated_birch() -> Verifier {
  var verifier = Verifier(founders.lineup, every_100)
  expect verifier.refusal_at(200, signed_release(birch, 1, "ann bo", 200)) is none
  verifier
}

fn at_tick_350(release: Release, under: Int, signers: Str, date: Size) -> ReleaseRefusal? {
  var verifier = verifier_with_dated_birch()
  verifier.refusal_at(350, signed_release(release, under, signers, date))
}

test at_tick_350 {
  birch, 1, "ann bo", 200 => none
  birch, 1, "ann bo", 100 => :expired
  alder, 1, "ann bo", 100 => :expired
  alder, 1, "ann bo", 300 => :not_newer(2)
  birch, 2, "ann bo", 100 => :needs_roster(2)
  birch, 1, "ann", 100    => :too_few_backers(Tally { backers: 1, needed: 2 }, [])
}

test "an expired release isn't trusted until it's renewed, but still keeps a lower one out" {
  var verifier = verifier_with_dated_birch()
  expect verifier.trusted_release(449) == birch and verifier.trusted_release(450) is none
  expect verifier.refusal_at(500, signed_release(alder, 1, "ann bo", 500)) == :not_newer(2)
  expect verifier.refusal_at(500, signed_release(birch, 1, "bo cy", 300)) is none
  expect verifier.trusted_release(549) == birch and verifier.trusted_release(550) is none
}

test "a higher version replaces one with a later date" {
  cedar = Release { version: 3, name: "cedar" }
  var verifier = verifier_with_dated_birch()
  expect verifier.refusal_at(300, signed_release(cedar, 1, "ann bo", 100)) is none
  expect verifier.trusted_release(349) == cedar and verifier.trusted_release(350) is none
}

test "an earlier date is ignored silently, in the same poll or a later one" {
  fresh = answer("hub", [], signed_release(birch, 1, "ann bo", 300))
  stale = answer("slow", [], signed_release(birch, 1, "bo cy", each(100, 200)))
  var verifier = verifier_with_dated_birch()
  expect verifier.review(300, each([fresh, stale], [stale, fresh])).is_empty()
  expect verifier.review(310, [stale]).is_empty()
  expect verifier.trusted_release(549) == birch
}

test "a release keeps its latest date and its latest roster, even if they're on different copies" {
  dated = signed_release(birch, 1, "ann bo", 200)
  renewed = signed_release(birch, 2, "ann bo", 100)
  var verifier = verifier_at_an_overlapping_roster(every_100)
  for signed in each([dated, renewed], [renewed, dated]) {
    expect verifier.refusal_at(200, signed) is none
  }

  expect verifier.refusal_at(200, signed_release(alder, 2, "ann bo", 200)) == :not_newer(2)
  expect verifier.trusted_release(449) == birch
}

test "once a copy's backers have left, an earlier date only replaces it under the newest roster" {
  var verifier = verifier_with_dated_birch()
  expect verifier.review(210, [answer("m", [to_second()])]).is_empty()
  expect verifier.refusal_at(220, signed_release(birch, 1, "cy dee", 100)) is none
  expect verifier.trusted_release(220) is none
  expect verifier.refusal_at(230, signed_release(birch, 2, "cy dee", 100)) is none
  expect verifier.trusted_release(230) == birch
}
