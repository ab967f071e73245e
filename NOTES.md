# Notes

## Open questions
- **How does a client know that a maintainer has departed?** Only from the chain, so "departed"
  means "not on the newest roster that the client has verified". If every mirror that it reaches
  lags or lies, it can't tell an old roster from the current one. It then trusts that roster's
  releases, and a thief who holds a threshold of that roster's keys can deceive it. Rosters that
  expire would narrow this gap, but SPEC.md gives them no lifetime, so they have none.
- **How many is "enough"?** Each roster names its own threshold, which has to be more than half of
  its members. With less, two halves could each approve a successor with nobody endorsing twice.

## Rules that must always hold
1. My machine never skips a roster, and never returns to an older one.
2. No roster takes over unless enough of both the old and the new members endorsed that very
   handover.
3. Each maintainer counts once toward each threshold.
4. No maintainer endorses two successors to one roster, so the chain can't fork unless keys are
   stolen.
5. My machine trusts a release only while enough of its newest roster back it. One that's backed only
   by departed maintainers is refused.
6. Nobody can make an endorsement without that maintainer's key.
7. Lost messages, rival proposals and mirrors that lie without stolen keys only delay things. With
   enough maintainers online and one honest mirror in reach, my machine catches up.
