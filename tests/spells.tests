// Runs releases in labs whose rigs have spells of trouble, which are recorded as failures.

import release_planner { Change }
import ./lab { Lab, World }

fn changes_of(ids: Str, risk: F64) -> List<Change> {
  ids.words().map(id => Change { id, priority: 1, risk })
}

fn rigs_of(count: Size) -> List<Str> { "r1 r2 r3 r4 r5 r6".words().list().first_items(count) }

test "a change isn't blamed for following one whose failure upsets the rig" {
  var lab = Lab.new(World {
    changes: changes_of("a b", 0.4),
    wrecks: [["a"]],
    downtime: 1,
    trouble: :failed,
  })

  lab.drain(["r1"])
  expect not lab.has_blamed_falsely and lab.planner.release()?.changes == ["b"]
}

test "a change isn't blamed for a short outage of two rigs" {
  var lab = Lab.new(World { changes: changes_of("a", 0.1), outage: (1, 3) })
  lab.drain(["x", "y"])
  expect not lab.has_blamed_falsely and lab.planner.release()?.changes == ["a"]
}

test "twenty good changes are all released, wherever an outage falls" {
  set_time_limit(120s)
  changes = List.filled_by(20, at => {
    Change { id: "c{at}", priority: 1, risk: 0.02 + 0.48 * F64(at) / 19.0 }
  })

  start = each(0..13)
  var lab = Lab.new(World { changes, outage: (start, start + each(1..13)) })
  lab.drain(rigs_of(each(2, 3)))
  expect not lab.has_blamed_falsely and lab.planner.release()?.priority == 20
}
