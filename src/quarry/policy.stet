// What one pass of the search may do. The layers in planner.stet each narrow a part of it.
import ./works { Order }
import ./yard { Yard }

// Faces are narrowed in two ways, which differ over the oversize that's already on a pile:
// - A face that's `closed` isn't dug, just as if the manager had closed it. Its oversize can still
//   be crushed again.
// - Only stone from `faces` is crushed at all, fresh or not. That keeps a quality's piles clean.
//
// The piles of oversize in `to_lower` are brought down to their capacity, so that they can be
// tipped on again. A pass is for all the orders, unless it's `only_for` those of one quality.
pub data Policy {
  closed: Set<Int> = Set(),
  faces: Set<Int>,
  may_recrush: Bool = true,
  to_lower: Set<Int> = Set(),
  only_for: Text? = none,
}

pub fn Policy.unrestricted(site: Yard) -> Policy { Policy { faces: Set.of(site.faces.keys()) } }

pub fn Policy.may_dig(self, face: Int) -> Bool { @faces.has(face) and not @closed.has(face) }

pub fn Policy.kg_to_lower(self, site: Yard) -> Int {
  @to_lower.keys().sum(id => site.piles[id].excess_kg())
}

// Those of these orders that the pass is for, and that aren't filled yet.
pub fn Policy.to_fill(self, orders: [Order]) -> List<Order> {
  orders.filter(order => order.kg > 0 and (@only_for is none or order.stone.quality == @only_for))
}
