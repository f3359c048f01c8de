// The chance of each count from 0 to 199, straight from the definition.
fn plain_chances(mean: F64) -> List<F64> {
  var chances: List<F64> = [(-mean).exp()]
  for count in 1..200 { chances.push(chances[count - 1] * mean / F64(count)) }
  chances
}

type Count = Int where 0 <= it <= 60
type Tenths = Int where 1 <= it <= 600

test "the chances match the definition" (count: Count, tenths: Tenths) {
  mean = F64(tenths) / 10.0
  chances = plain_chances(mean)
  var at_least = 0.0, missed = 0.0
  for asked in count..200 {
    at_least += chances[asked]
    missed += chances[asked] * F64(asked - count)
  }

  expect log_exactly(count, mean).is_near(chances[count].ln(), 1e-8)
  expect log_at_least(count, mean).is_near(at_least.ln(), 1e-8)
  expect turned_away(count, mean).is_near(missed / at_least, 1e-6)
}

test "wild counts still have a chance" {
  expect log_at_least(9_999, 0.1).is_finite() and log_exactly(0, 70_000.0).is_finite()
  expect log_at_least(1, 70_000.0) == 0.0
}
