// Follows one batch until it has passed.

import ./combination { GroupId }

pub type Batch { pub readonly groups: List<GroupId> }

pub fn Batch.new(take groups: List<GroupId>) -> Batch { Batch { groups } }
