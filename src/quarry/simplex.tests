fn solved(program: Program) -> Solution {
  var effort = Effort(1_000_000)
  solution = program.solve(edit effort)
  expect not effort.is_spent()
  solution
}

fn is_near(a: F64, b: F64) -> Bool { (a - b).abs() < 1.0e-6 }

test "gain comes first, whatever it costs, and then the cheaper way" {
  var program = Program()
  (wanted, cheap_supply, made) =
    (program.at_most(10.0), program.at_most(4.0), program.exactly_zero())
  dear = program.variable([(made, 1.0)], cost: 900.0)
  cheap = program.variable([(made, 1.0), (cheap_supply, 1.0)], cost: 1.0)
  sold = program.variable([(made, -1.0), (wanted, 1.0)], gain: 1.0)

  answer = solved(program)
  expect is_near(answer.of(sold), 10.0)
  expect is_near(answer.of(cheap), 4.0) and is_near(answer.of(dear), 6.0)
}

test "Beale's program, on which the plain method cycles, is solved" {
  var program = Program()
  (a, b, c) = (program.at_most(0.0), program.at_most(0.0), program.at_most(1.0))
  first = program.variable([(a, 0.25), (b, 0.5)], gain: 0.75)
  _ = program.variable([(a, -60.0), (b, -90.0)], gain: -150.0)
  third = program.variable([(a, -0.04), (b, -0.02), (c, 1.0)], gain: 0.02)
  _ = program.variable([(a, 9.0), (b, 3.0)], gain: -6.0)

  answer = solved(program)
  expect is_near(answer.of(first), 0.04) and is_near(answer.of(third), 1.0)
}

test "with no effort to spend, the answer is all zeros" {
  var program = Program(), effort = Effort(0)
  limit = program.at_most(1.0)
  only = program.variable([(limit, 1.0)], gain: 1.0)
  expect program.solve(edit effort).of(only) == 0.0
}

type Small = Int where -5 <= it <= 5
type Limit = Int where 0 <= it <= 20

test "the answer meets the constraints, and no point on a grid gains more" (
  rows: [(Small, Small, Limit)],
  gains: (Small, Small),
) {
  all_rows = copy rows + [(1, 1, 20)]
  var program = Program(), xs = List<(Constraint, F64)>(), ys = List<(Constraint, F64)>()
  for (a, b, limit) in all_rows {
    constraint = program.at_most(F64(limit))
    xs.push((constraint, F64(a)))
    ys.push((constraint, F64(b)))
  }

  (first, second) = (program.variable(xs, F64(gains.0)), program.variable(ys, F64(gains.1)))
  answer = solved(program)
  (x, y) = (answer.of(first), answer.of(second))
  expect all_rows.all(((a, b, limit)) => F64(a) * x + F64(b) * y <= F64(limit) + 1.0e-6)
  for i in 0..=20 {
    for j in 0..=20 {
      if not all_rows.all(((a, b, limit)) => a * i + b * j <= limit) { continue }
      expect F64(gains.0 * i + gains.1 * j) <= F64(gains.0) * x + F64(gains.1) * y + 1.0e-6
    }
  }
}
