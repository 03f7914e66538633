test "a search's share is of what's left, and only what it uses is deducted" {
  var total = Effort(1000), first = total.share_for(:without_hauls)
  first.spend(:adding_a_step, 2)
  expect not first.is_spent()
  total.deduct(first)

  var second = total.share_for(:hauling_afresh)
  second.spend(:solving_a_cell, 539)
  expect not second.is_spent()
  second.spend(:solving_a_cell, 1)
  expect second.is_spent()
}

test "each allowance counts from when it's made" {
  var effort = Effort(1000)
  effort.spend(:solving_a_cell, 800)
  (allowance, cells) = each(
    (effort.allowance_for_fewer_faces(), 20),
    (effort.allowance_for_second_clearings(), 10),
    (effort.allowance_for_following(), 199_999_999),
  )
  effort.spend(:solving_a_cell, cells)
  expect effort.is_within(allowance)
  effort.spend(:solving_a_cell, 1)
  expect not effort.is_within(allowance)
}
