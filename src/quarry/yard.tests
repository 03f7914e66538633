import ./samples { aggregate, chips, empty_yard, hard, soft, stock, weighed }

const for_concrete = Stone { product: aggregate, quality: "concrete" }
const for_fill = Stone { product: aggregate, quality: none }

test "one kilogram from an unapproved face spoils a pile until it's emptied" {
  var site = empty_yard()
  site.crush(:face(hard), weighed([(aggregate, 100)]))
  site.load(aggregate, 10, for_concrete)

  site.crush(:face(soft), weighed([(aggregate, 1)]))
  site.load(aggregate, 90, for_fill)
  expect site.load(aggregate, 1, for_concrete) fails :not_approved

  site.load(aggregate, 1, for_fill)
  site.crush(:face(hard), weighed([(aggregate, 100)]))
  site.load(aggregate, 100, for_concrete)
}

test "crushing stone again doesn't hide its face, even if that empties the oversize pile" {
  var site = empty_yard()
  site.crush(:face(soft), weighed([(oversize, 100)]))
  site.crush(:pile(oversize), weighed([(aggregate, 70), (oversize, 20)], 10))
  expect site.piles[oversize].stock == stock(20, [soft])
  expect site.load(aggregate, 1, for_concrete) fails :not_approved
}

test "a run needs a real source with enough oversize, and real piles" {
  var site = empty_yard()
  site.crush(:face(hard), weighed([(oversize, 100), (chips, 100)]))
  expect site.crush(:face(9), weighed([(chips, 1)])) fails :no_such_face
  expect site.crush(:pile(9), weighed([(chips, 1)])) fails :no_such_pile
  expect site.crush(:face(hard), weighed([(9, 1)])) fails :no_such_pile
  expect site.crush(:pile(chips), weighed([(aggregate, 1)])) fails :not_oversize
  expect site.crush(:pile(oversize), weighed([(oversize, 101)])) fails :not_enough_stone
}
