import ./samples { aggregate, dust, empty_yard, hard, soft, tally, weighed }

test "each rock counts by its weight, and what was mixed before gives the average" {
  site = empty_yard()
  known = yields.learn([
    tally("hard", 1, true, weighed([(aggregate, 900)])),
    tally("soft", 1, true, weighed([(dust, 100)])),
  ])
  var heap = Blend.of(site, Set.of([hard, soft]))
  expect heap.again(known, 1) == weighed([(aggregate, 900), (dust, 100)])
  heap.add(100, Blend.of(site, Set.of([soft])), 100)
  expect heap.again(known, 1) == weighed([(aggregate, 450), (dust, 550)])
  heap.add(0, Blend.of(site, Set.of([hard])), 30)
  expect heap.again(known, 1) == weighed([(aggregate, 1000)])
  heap.add(30, Blend.of(site, Set.of([soft])), 10)
  expect heap.again(known, 1) == weighed([(aggregate, 750), (dust, 250)])
  expect heap.again(known, 2) is none
}
