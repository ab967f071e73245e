import ./fixtures {
  alder, birch, founders, handover, roster, second, signed_release, third, to_second, to_third,
}

fn answer(
  mirror: Str,
  handovers: [Frozen<Handover>],
  release: Frozen<SignedRelease>? = none,
) -> Answer {
  Answer { mirror, bundle: Bundle { handovers, release } }
}

fn Verifier.offer(edit self, release: Release, signers: Str) -> List<Rejected> {
  @review([answer("m", [], signed_release(release, 1, signers))]).map(each => each.rejected)
}

test "one honest answer exposes a release by departed maintainers, whichever comes first" {
  honest = answer("honest", [to_second(), to_third()], signed_release(alder, 3, "dee fay"))
  liar = answer("liar", [], signed_release(birch, 1, "bo ann bo mallory"))
  var verifier = Verifier(founders.lineup)

  reason = ReleaseRefusal.too_few_backers(Tally { backers: 0, needed: 2 }, ["ann", "bo"])
  expect verifier.review(each([honest, liar], [liar, honest]))
    == [Rejection { mirror: "liar", rejected: :release(birch, reason) }]
  expect verifier.chain.latest() == third and verifier.trusted_release() == alder
}

test "the good steps of an answer are kept, and what follows a bad one is dropped" {
  var verifier = Verifier(founders.lineup)
  expect verifier.review([answer("liar", [to_second(), to_second(), to_third()])])
    == [Rejection { mirror: "liar", rejected: :roster(second, :not_newer(2)) }]
  expect verifier.chain.latest() == second
}

test "a bad step doesn't hold up another mirror's chain" {
  var verifier = Verifier(founders.lineup)
  expect verifier.review([answer("liar", [to_third()]), answer("m", [to_second(), to_third()])])
    == [Rejection { mirror: "liar", rejected: :roster(third, :skips(2)) }]
  expect verifier.chain.latest() == third
}

test "trust in a release ends when its backers leave, and returns when it's renewed" {
  var verifier = Verifier(founders.lineup)
  expect verifier.offer(birch, "bo cy").is_empty() and verifier.trusted_release() == birch

  expect verifier.review([answer("m", [to_second()])]).is_empty()
  expect verifier.trusted_release() is none

  // The gap is no chance to slip in an older release.
  expect verifier.offer(alder, "cy dee") == [:release(alder, :not_newer(2))]
  expect verifier.offer(birch, "cy dee").is_empty() and verifier.trusted_release() == birch
}

test "a release's endorsements can't be passed off as a later roster's" {
  relabeled = SignedRelease { ..signed_release(alder, 1, "cy dee").value, roster_number: 2 }
  var verifier = Verifier(founders.lineup)
  reason = ReleaseRefusal.too_few_backers(Tally { backers: 0, needed: 2 }, [])
  expect verifier.review([answer("liar", [to_second()], Frozen.of(relabeled))])
    == [Rejection { mirror: "liar", rejected: :release(alder, reason) }]
}

test "another release with the accepted version is refused" {
  var verifier = Verifier(founders.lineup)
  twin = Release { ..alder, name: "twin" }
  expect verifier.offer(alder, "ann bo").is_empty()
  expect verifier.offer(twin, "ann bo") == [:release(twin, :not_newer(1))]
}

test "two valid successors halt the client for good" {
  usurpers = roster(2, "mallory")
  coup = handover(founders, usurpers, "ann bo mallory")
  var verifier = Verifier(founders.lineup)
  expect verifier.offer(alder, "ann bo").is_empty()

  expect verifier.review([answer("liar", [coup]), answer("m", [to_second()])]).is_empty()
  expect verifier.fork == Fork { one: usurpers, other: second }

  expect verifier.review([answer("liar", [coup])]).is_empty()
  expect verifier.offer(birch, "ann bo") == [:release(birch, :chain_is_forked)]
  expect verifier.chain.latest() == founders and verifier.trusted_release() is none
}

test "keys stolen from a roster that the client has passed can't halt it" {
  coup = handover(founders, roster(2, "mallory"), "ann bo mallory")
  var verifier = Verifier(founders.lineup)
  expect verifier.review([answer("m", [to_second()])]).is_empty()
  expect verifier.review([answer("liar", [coup])])
    == [Rejection { mirror: "liar", rejected: :roster(coup.roster, :not_newer(2)) }]
  expect verifier.fork is none
}

test "no answers change nothing" {
  var verifier = Verifier(founders.lineup)
  expect verifier.review([]).is_empty() and verifier == Verifier(founders.lineup)
}
