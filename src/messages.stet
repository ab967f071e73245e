// What nodes say to each other. A node's rules only return messages, and the network carries them.
import ./agreement { Reply, Request }
import ./bundles { Bundle }
import ./endorsements { Endorsement, Release, Statement }
import ./rosters { Name }

pub type Message =
  // A client asks a mirror for the rosters after its latest.
  | query(poll: Int, after: Size)
  | answer(poll: Int, Bundle)

  // A mirror or a maintainer asks a maintainer the same.
  | fetch(after: Size)
  | update(Bundle)

  // Maintainers only do business when they have the same latest roster.
  | business(roster_number: Size, Business)

pub type Business =
  | request(Request)
  | reply(Reply)
  | endorse(Statement)
  | endorsed(Endorsement, owed: Release?)  // with the newest release that may have been published

pub data Outgoing { to: Name, message: Message }

pub fn to_one(recipient: Name, take message: Message) -> List<Outgoing> {
  [Outgoing { to: recipient, message }]
}

pub fn to_each(recipients: [Name], message: Message) -> List<Outgoing> {
  recipients.map(recipient => Outgoing { to: recipient, message })
}
