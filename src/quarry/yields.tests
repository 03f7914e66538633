import ./samples { aggregate, dust, tally, weighed }

test "a long run outweighs a short one, and each rock and pass is learned apart" {
  known = learn([
    tally("hard", 1, false, weighed([(aggregate, 9000)])),
    tally("hard", 1, false, weighed([(dust, 1000)])),
    tally("soft", 1, false, weighed([(dust, 5)], 5)),
    tally("hard", 1, true, weighed([(aggregate, 3), (dust, 1)])),
  ])
  expect known.fresh("hard", 1) == weighed([(aggregate, 900), (dust, 100)])
  expect known.fresh("soft", 1) == weighed([(dust, 500)], 500)
  expect known.again("hard", 1) == weighed([(aggregate, 750), (dust, 250)])
  expect known.fresh("hard", 2) is none and known.again("hard", 2) is none
}

test "mixed oversize only teaches the setting's average" {
  known = learn([
    tally("hard", 1, true, weighed([(aggregate, 100)])),
    tally(none, 1, true, weighed([(dust, 300)])),
  ])
  expect known.again("hard", 1) == weighed([(aggregate, 1000)])
  expect known.again(each(none, some("soft")), 1) == weighed([(aggregate, 250), (dust, 750)])
}

test "a face teaches nothing until it's classified" {
  expect learn([tally(none, 1, false, weighed([(dust, 1)]))]).learned.is_empty()
}

type Share = Int where 0 <= it <= 1000

fn tonne_of(oversize_kg: Share, dust_percent: u8) -> Balance {
  dust_kg = (1000 - oversize_kg) * Int(dust_percent % 101) / 100
  weighed([(oversize, oversize_kg), (dust, dust_kg)], 1000 - oversize_kg - dust_kg)
}

test "a closed circuit is where passing the oversize again and again leads" (
  first: Share,
  later: Share,
  first_dust: u8,
  later_dust: u8,
) {
  (fresh, again) = (tonne_of(first, first_dust), tonne_of(later, later_dust))
  batch = closed_circuit(fresh, again) else {
    expect first == 0 or later == 1000
    return
  }

  var dust_kg = F64(fresh.kg_of(dust)), left_kg = F64(first)
  while left_kg > 0.001 {
    dust_kg += left_kg * F64(again.kg_of(dust)) / 1000.0
    left_kg *= F64(later) / 1000.0
  }

  expect (F64(batch.made.kg_of(dust)) / F64(batch.fresh_tonnes) - dust_kg).abs() < 0.002
}
