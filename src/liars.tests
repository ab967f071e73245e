import ./endorsements { Tally }
import ./fixtures {
  alder, birch, founders, roster, second, signed_release, third, to_second, to_third,
}
import ./verifiers { Answer, Rejected, Verifier }

fn liar_with_anns_key(lie: Lie) -> Liar {
  var liar = Liar(SigningKey.issue("evil"), [lie], random.new(1))
  liar.steal(SigningKey.issue("ann"))
  liar
}

fn full_archive(release: Frozen<SignedRelease>?) -> Archive {
  var archive = Archive(founders.lineup)
  archive.absorb(Bundle { handovers: [to_second(), to_third()], release })
  archive
}

fn Verifier.hear(edit self, bundle: Bundle) -> List<Rejected> {
  @review(0, [Answer { mirror: "evil", bundle }]).map(rejection => rejection.rejected)
}

fn told_to_a_new_client(lie: Lie) -> List<Rejected> {
  var liar = liar_with_anns_key(lie), verifier = Verifier(founders.lineup, :forever)
  rejected = verifier.hear(liar.answer(full_archive(none), 1, 0))
  expect verifier == Verifier(founders.lineup, :forever)
  rejected
}

const none_of_two = Tally { backers: 0, needed: 2 }
const one_of_two = Tally { backers: 1, needed: 2 }
const backdoor = Release { version: 1, name: "backdoor" }

test told_to_a_new_client {
  :freeze   => []
  :redate   => []
  :rewind   => [:roster(founders, :not_newer(1))]
  :skip     => [:roster(third, :skips(2))]
  :tamper   => [:roster(roster(2, "evil"), :too_few_outgoing(none_of_two))]
  :pad      => [:roster(second, :too_few_outgoing(one_of_two))]
  :strip    => [:roster(second, :too_few_incoming(one_of_two))]
  :backdoor => [:release(backdoor, :too_few_backers(one_of_two, []))]
}

test "one stolen key isn't enough to usurp" {
  expect told_to_a_new_client(:usurp) == [
    :roster(roster(2, "evil"), :too_few_outgoing(one_of_two)),
    :release(backdoor, :too_few_backers(one_of_two, [])),
  ]
}

test "a thief signs under the newest roster that the client knows, even one that it doesn't" {
  var liar = liar_with_anns_key(each(:usurp, :backdoor))
  known = each(1..=4)
  forged = liar.answer(full_archive(none), known, 500).release else panic("it always forges one")
  expect forged.roster_number == known and forged.backing(founders) == one_of_two
  expect forged.date == 500
}

test "a client that's up to date can't be rewound" {
  var liar = liar_with_anns_key(:rewind), verifier = Verifier(founders.lineup, :forever)
  _ = liar.answer(full_archive(signed_release(alder, 3, "dee eve")), 1, 0)
  archive = full_archive(signed_release(birch, 3, "dee eve"))
  expect verifier.hear(archive.bundle(1)).is_empty()
  expect verifier.hear(liar.answer(archive, 3, 0))
    == [:roster(second, :not_newer(3)), :release(alder, :not_newer(2))]
}

fn date_served(lie: Lie, today: Size) -> Size {
  first = signed_release(alder, 3, "dee eve")
  var liar = liar_with_anns_key(lie)
  _ = liar.answer(full_archive(first), 3, 0)
  served = liar.answer(full_archive(signed_release(alder, 3, "eve fay", today)), 3, today).release
    else panic("it has a release")
  expect served.endorsements == first.endorsements
  served.date
}

test date_served {
  :freeze, 300 => 0
  :rewind, 300 => 0
  :redate, 300 => 300
  :redate, 0   => 0
}
