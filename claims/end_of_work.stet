// What it means for the work to be over, and what follows from that.

part of release_planner

// Every group is released, taken out by a request, or kept out by a set that was given up. If an
// idle rig is named, that set doesn't rest on just one other rig's trials.
spec fn Planner.is_finished(self, idle_rig: Str?) -> Bool {
  every group in 0..@backlog.groups.size {
    @ledger.holds(group) or @backlog.is_retired(group) or any set: Combination {
      @is_kept_out_by(group, set)
        and not (idle_rig is some(rig)
          and trust.is_tried_on_one_other_rig_spec(@ledger.runs, set, rig))
    }
  }
}

// The set is the group with some released changes, or none. It has struck out and never passed, and
// those changes have passed by themselves.
spec fn Planner.is_kept_out_by(self, group: GroupId, set: Combination) -> Bool {
  set.has(group)
    and @is_released(set.without(group))
    and @is_given_up(set)
    and (@backlog.is_exactly(set, [group])
      or standing.ever_passed(@ledger.runs, set.without(group)))
}

spec fn Planner.is_released(self, set: Combination) -> Bool {
  every group: GroupId {
    if set.has(group) { @ledger.holds(group) }
  }
}

spec fn Planner.is_given_up(self, set: Combination) -> Bool {
  standing.is_struck_out(@ledger.runs, set) and not standing.ever_passed(@ledger.runs, set)
}

// The set that keeps a group out is that of the conflict which blocks it.
proof fn an_exhausted_search_is_finished(planner: Planner, idle_rig: Str?) {
  require planner.search.is_exhausted(planner.backlog, planner.ledger)
  require if idle_rig is some(rig) {
    planner.search.has_no_retry_for(rig, planner.backlog, planner.ledger)
  }

  claim planner.is_finished(idle_rig)

  prove every conflict in planner.search.conflicts.known {
    if conflict.are_others_held(planner.ledger) {
      planner.is_kept_out_by(conflict.group, planner.backlog.combine(conflict.set))
    }
  }
}

// **Clashes are found.** Once the work is over, a left-out change that passed alone is reported as
// a clash, unless the rigs wouldn't run it with its partners.
pub proof fn clashes_are_found(planner: Planner, group: GroupId) {
  spec runs = planner.ledger.runs

  require planner.is_finished(idle_rig: none) and group < planner.backlog.groups.size
  require not planner.ledger.holds(group) and not planner.backlog.is_retired(group)
  require standing.ever_passed(runs, planner.backlog.combine([group]))

  claim verdict.explain(group, planner.backlog, planner.ledger).verdict is :clash(_)
    or any set: Combination {
      planner.is_kept_out_by(group, set) and standing.rig_faults(runs, set) >= 4
    }

  prove every set: Combination {
    if planner.is_kept_out_by(group, set) {
      not planner.ledger.is_stale(set) and standing.ever_passed(runs, set.without(group))
    }
  } by {
    prove every other: GroupId {
      if set.has(other) and other != group {
        set.without(group).has(other) and planner.ledger.holds(other)
      }
    }
  }

  // A set with fewer rig faults was given up for a confirmed failure, which is what a clash takes.
  prove every set: Combination {
    if planner.is_kept_out_by(group, set) and standing.rig_faults(runs, set) < 4 {
      verdict.explain(group, planner.backlog, planner.ledger).verdict is :clash(_)
    }
  }
}
