import ./scenario
import ./simulation

test "a client that was deceived for a while is reported, though it has recovered" {
  plan = scenario.parse("""
    maintainers ann bo
    founders 1 of ann
    mirror honest
    mirror thief lies backdoor
    client laptop uses honest thief
    at 0 network splits laptop thief
    at 10 ann proposes 1 of bo
    at 50 thief steals ann
    at 60 bo releases 5 elm
    at 200 network heals
    end 300
    """)
  world = simulation.run(plan, 1)
  laptop = world.clients["laptop"]
  expect laptop.verifier.trusted_release() == Release { version: 5, name: "elm" }
  expect Truth(plan, world).judge(laptop)
    == :false_release(Release { version: 1, name: "backdoor" })
}
