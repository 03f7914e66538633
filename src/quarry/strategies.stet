// In what order a week serves its qualities. A strategy is a list of passes, each of which fills
// what it can from the piles that the one before has left.
import ./policy { Policy }
import ./works { Order }
import ./yard { Yard }

// A pass only crushes stone that's approved for the qualities that it names. The first kind fills
// any order with that, and the second just those for its quality.
pub type Pass = approved_for(List<Text>) | only_for(Text)

pub fn Pass.narrow(self, site: Yard, policy: Policy) -> Policy {
  match self {
    :approved_for(qualities) => Policy { ..policy, faces: faces_approved_for(site, qualities) }
    :only_for(quality) => Policy {
      ..policy,
      faces: faces_approved_for(site, [quality]),
      only_for: quality,
    }
  }
}

pub fn worth_trying(site: Yard, orders: [Order]) -> List<List<Pass>> {
  any_face: List<Pass> = [:approved_for([])]
  var qualities = Set.of(orders.filter_map(order => copy order.stone.quality)).keys()
  if qualities.is_empty() { return [any_face] }

  // The rarest goes first, since what's left of a commoner one would spoil its piles.
  qualities.sort_by(quality => faces_approved_for(site, [quality]).size)
  approved = qualities.map(quality => Pass.approved_for([quality]))
  only = qualities.map(quality => Pass.only_for(quality))

  var found: List<List<Pass>> = [
    only + any_face + approved,  // Dearer approved rock is only dug where it has to be.
    approved + any_face,         // Its by-products may fill the other orders.
    any_face + approved,         // The other orders may clear a spoiled pile.
  ]

  // Faces that are approved for them all let several qualities share a pile.
  if qualities.size > 1 {
    best_faces: List<Pass> = [:approved_for(qualities)]
    found.push(best_faces + approved + any_face)
  }

  found
}

fn faces_approved_for(site: Yard, qualities: [Text]) -> Set<Int> {
  Set.of(site.faces.filter_map((id, face) => {
    if qualities.all(quality => face.qualities.has(quality)) { id } else { none }
  }))
}
