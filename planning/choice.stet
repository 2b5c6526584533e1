// Reads the list of changes that the coordinator has chosen for a trial.

import ./backlog { Backlog, keeps_together }
import ./combination { Combination }
import ./ledger { TrialId }

pub type ChoiceError =
  // The rig is still running this trial.
  | rig_busy(TrialId)
  // This rig has to pass a check first.
  | rig_out_of_order(Text)
  | never_proposed(Text)
  | given_twice(Text)
  | withdrawn(Text)
  | replaced(Text)
  // The first change is chosen without the second, which is inseparable from it.
  | inseparable(Text, Text)

ChoiceError is Shown {
  fn text(self) -> Text {
    match self {
      :rig_busy(id) => "the rig is still running trial {id}"
      :rig_out_of_order(rig) => "{rig} is out of order"
      :never_proposed(id) => "{id} was never proposed"
      :given_twice(id) => "{id} is given twice"
      :withdrawn(id) => "{id} has been withdrawn"
      :replaced(id) => "{id} has been replaced"
      :inseparable(id, missing) => "{id} is chosen without {missing}, which is inseparable from it"
    }
  }
}

// Each id is given once, and is that of a proposed change that isn't withdrawn or replaced. No
// declaration is parted.
pub spec fn can_be_chosen(ids: [Text], backlog: Backlog) -> Bool {
  backlog.is_selection(ids)
    and not backlog.is_stale(ids)
    and keeps_together(ids, backlog.inseparable)
}

// Returns the combination that has exactly these changes.
pub fn combination_of(ids: [Text], backlog: Backlog) -> Combination fails ChoiceError {
  claim succeeds == can_be_chosen(ids, backlog)
  claim if succeeds {
    backlog.owns(result) and backlog.is_current(result) and backlog.is_just(result, ids)
  }

  proposed = Set.of(backlog.entries.map(entry => entry.id))
  var named = Set<Text>()
  for at, id in ids {
    invariant every other: Text { named.has(other) == ids[..at].has(other) }
    invariant backlog.is_selection(ids[..at])

    if not proposed.has(id) { fail :never_proposed(id) }
    if named.has(id) { fail :given_twice(id) }
    named.add(id)
  }

  chosen = backlog.entries.filter(entry => named.has(entry.id))
  for entry in chosen {
    if entry.status == :withdrawn { fail :withdrawn(entry.id) }
    if entry.status is :replaced(_) { fail :replaced(entry.id) }
  }

  // A group can't be parted, and filling it up would test changes that weren't named.
  combination = backlog.combine(chosen.map(entry => entry.group))
  for at, entry in backlog.entries {
    invariant every done in backlog.entries[..at] {
      combination.has(done.group) == ids.has(done.id)
    }

    if combination.has(entry.group) and not named.has(entry.id) {
      partner = chosen.first_where(other => other.group == entry.group)
        else panic("a chosen change brought the group in")
      fail :inseparable(partner.id, entry.id)
    }
  }

  prove every entry in backlog.entries { entry.is_in(combination) == ids.has(entry.id) }
  combination
}
