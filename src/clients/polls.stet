// One round of asking every mirror. An outage is any time in which no mirror can reach the machine.
part of clients

// Once one mirror has answered, a silent one is asked this many more times before it's left out.
const max_retries = 8

// An answer is dropped once more than this many retries in a row have had an outage.
const max_outage_retries = 8

// Where one mirror stands in a poll.
type Standing =
  // Retries with an outage don't count. The fallback is its answer from before one, which is judged
  // if it stays silent.
  | silent(retries: Int, fallback: Bundle?)
  | answered(Bundle)

fn Standing.bundle(self) -> Bundle? {
  match self {
    :silent(_, fallback) => fallback
    :answered(bundle) => bundle
  }
}

type Poll {
  id: Int,

  // In the order that they last answered. A mirror has no entry until it answers or uses a retry.
  standings: Map<Name, Standing> = Map(),
  has_outage: Bool = false,  // in the present retry
  outage_retries: Int = 0,   // how many in a row had one, before the present retry
}

fn Poll.has_answered(self, mirror: Name) -> Bool { @standings.get(mirror) is some(:answered(_)) }

fn Poll.has_any_answer(self) -> Bool {
  claim result == any mirror, _ in @standings { @has_answered(mirror) }

  @standings.any((_, standing) => standing is :answered(_))
}

fn Poll.retries_of(self, mirror: Name) -> Int {
  if @standings.get(mirror) is some(:silent(retries, _)) { retries } else { 0 }
}

fn Poll.is_done_with(self, mirror: Name) -> Bool {
  match @standings.get(mirror) {
    some(:answered(_)) => true
    some(:silent(retries, _)) => retries >= max_retries
    none => false
  }
}

// What would be judged if the poll ended now, with the fallbacks.
fn Poll.answers(self) -> List<Answer> {
  claim result == answers_in(@standings.entry_list())
  claim every answer in result { @standings.get(answer.mirror)?.bundle() == answer.bundle }
  claim every mirror, standing in @standings {
    if standing is :answered(bundle) | :silent(_, some(bundle)) {
      result.has(Answer { mirror, bundle })
    }
  }

  @standings.filter_map((mirror, standing) => Answer { mirror, bundle: try standing.bundle() })
}

fn Poll.record_answer(edit self, sender: Name, bundle: Bundle) {
  claim @answers()
    == (old self).answers().filter(answer => answer.mirror != sender)
      + [Answer { mirror: sender, bundle }]

  proof an_entry_only_holds_its_own_answer(@standings.entry_list(), sender)

  // It moves to the end, since the order of the answers shows in the report.
  if @standings.has(sender) { @standings.retain((mirror, _) => mirror != sender) }
  spec others = @standings.entry_list()
  prove others == (old @standings).entry_list().filter(entry => entry.key != sender)
  @standings[sender] = :answered(bundle)
  proof a_new_answer_comes_last(others, @standings.entry_list(), sender, bundle)
}

fn Poll.count_retry(edit self, silent: Set<Name>) {
  claim @answers() == (old self).answers()
  claim every mirror: Name { @has_answered(mirror) == (old self).has_answered(mirror) }
  claim every mirror: Name {
    is_counted = silent.has(mirror) and not @has_answered(mirror)
    @retries_of(mirror) == (old self).retries_of(mirror) + if is_counted { 1 } else { 0 }
  }

  for mirror in silent {
    invariant has_the_same_bundles((old @standings).entry_list(), @standings.entry_list())
    invariant every other: Name { @has_answered(other) == (old self).has_answered(other) }
    invariant every other: Name {
      is_counted = silent.has(other) and not _rest.has(other) and not @has_answered(other)
      @retries_of(other) == (old self).retries_of(other) + if is_counted { 1 } else { 0 }
    }

    if edit @standings.get_or_insert(mirror, :silent(0, none)) is :silent(retries, _) {
      retries += 1
    }
  }

  proof retries_change_no_answer((old @standings).entry_list(), @standings.entry_list())
}

// There may have been a handover in the outage, so those who had answered are asked afresh. The
// others keep their count, or a dead mirror would starve a machine whose link often fails.
fn Poll.resume_after_outage(edit self) {
  claim every mirror: Name {
    not @has_answered(mirror) and @retries_of(mirror) == (old self).retries_of(mirror)
  }

  @id += 1
  @has_outage = false
  @outage_retries += 1
  for _, edit standing in @standings {
    retries = if standing is :silent(used, _) { used } else { 0 }
    fallback = if @outage_retries > max_outage_retries { none } else { standing.bundle() }
    standing = :silent(retries, fallback)
  }
}

// Clearing the map, and not making a new one, saves an allocation for each poll.
fn Poll.start_afresh(edit self) {
  @id += 1
  @standings.clear()
  @has_outage = false
  @outage_retries = 0
}
