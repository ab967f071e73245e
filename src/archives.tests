import ./fixtures { alder, birch, founders, signed_release, third, to_second, to_third }

test "overlapping and early bundles add each step once" {
  var archive = Archive(founders.lineup)
  expect not archive.absorb(Bundle { handovers: [to_third()] })
  expect archive.absorb(Bundle { handovers: [to_second()] })
  expect archive.absorb(Bundle { handovers: [to_second(), to_third()] })
  expect archive.chain.latest() == third
  expect archive.bundle(2) == Bundle { handovers: [to_third()] }
}

test "a release gives way to a higher version, or to its renewal by a later roster" {
  var archive = Archive(founders.lineup)
  archive.absorb(Bundle { handovers: [to_second()] })
  expect archive.absorb(Bundle { release: signed_release(alder, 1, "ann bo") })
  expect archive.absorb(Bundle { release: signed_release(alder, 2, "cy dee") })
  expect not archive.absorb(Bundle { release: signed_release(alder, 1, "ann bo") })
  expect archive.absorb(Bundle { release: signed_release(birch, 1, "ann bo") })
}

test "a release needs the backing of the roster that it names" {
  var archive = Archive(founders.lineup)
  number = each(Int.min_value(), 0, 1, 2)
  expect not archive.absorb(Bundle { release: signed_release(alder, number, "cy dee") })
}

test "a later date renews a release, but doesn't bring back a lower version" {
  var archive = Archive(founders.lineup)
  expect archive.absorb(Bundle { release: signed_release(alder, 1, "ann bo", 100) })
  expect archive.absorb(Bundle { release: signed_release(alder, 1, "ann bo", 200) })
  expect not archive.absorb(Bundle { release: signed_release(alder, 1, "bo cy", each(100, 200)) })
  expect archive.absorb(Bundle { release: signed_release(birch, 1, "ann bo", 100) })
  expect not archive.absorb(Bundle { release: signed_release(alder, 1, "ann bo", 300) })
}
