// Why a poll's answers stay in the order that they came. This file is all proof.
part of clients

type Entry = MapEntry<Name, Standing>

spec fn answers_in(entries: [Entry]) -> [Answer] {
  entries.filter_map(entry => Answer { mirror: entry.key, bundle: try entry.value.bundle() })
}

proof fn an_entry_only_holds_its_own_answer(entries: [Entry], mirror: Name) {
  claim answers_in(entries.filter(entry => entry.key != mirror))
    == answers_in(entries).filter(answer => answer.mirror != mirror)

  if not entries.is_empty() {
    an_entry_only_holds_its_own_answer(entries[..entries.size - 1], mirror)
  }
}

proof fn a_new_answer_comes_last(before: [Entry], after: [Entry], mirror: Name, bundle: Bundle) {
  require after == before + [Entry { key: mirror, value: :answered(bundle) }]
  claim answers_in(after) == answers_in(before) + [Answer { mirror, bundle }]
}

// Each entry has kept its place and its bundle, and the new ones have no bundle.
spec fn has_the_same_bundles(before: [Entry], after: [Entry]) -> Bool {
  before.size <= after.size and every at, entry in after {
    if at < before.size {
      entry.key == before[at].key and entry.value.bundle() == before[at].value.bundle()
    } else {
      entry.value.bundle() is none
    }
  }
}

proof fn retries_change_no_answer(before: [Entry], after: [Entry]) {
  require has_the_same_bundles(before, after)
  decreases after.size
  claim answers_in(after) == answers_in(before)

  if not after.is_empty() {
    retries_change_no_answer(before[..min(before.size, after.size - 1)], after[..after.size - 1])
  }
}
