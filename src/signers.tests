import ./fixtures { founders, roster, second, third }

test "a maintainer endorses one successor to each roster, as often as it's asked" {
  var cy = Signer(SigningKey.issue("cy"))
  first = cy.endorse(:succession(founders, second))
  expect first?.signer == "cy" and first?.statement == :succession(founders, second)

  expect cy.endorse(:succession(founders, roster(2, "cy mallory"))) is none
  expect cy.endorse(:succession(founders, second)) == first

  // Moving on doesn't make it forget.
  expect cy.endorse(:succession(second, third)) is not none
  expect cy.endorse(:succession(founders, third)) is none
}
