expect combined(0.5, 0.5) == 0.75
expect combined(0.0, 0.25) == 0.25
expect combined(1.0, 0.25) == 1.0
expect combined(1e-20, 1e-20) == 2e-20

test "an item is risky from Ungar's threshold up" {
  threshold = (3.0 - F64(5).sqrt()) / 2.0
  expect is_risky(threshold + 1e-12) and not is_risky(threshold - 1e-12)
}

test should_join {
  0.0, 0.38   => true
  0.0, 0.3819 => true
  0.0, 0.382  => false
  0.0, 0.39   => false
  0.38, 0.38  => true
  0.45, 0.1   => true
  0.45, 0.3   => false
  0.5, 0.0001 => false
}

test "equal small risks are cut in the middle" {
  expect first_half_size(List.filled(16, each(0.001, 1e-18))) == 8
}

test "a likely culprit is a half by itself" {
  expect first_half_size([0.3, 0.01, 0.01, 0.01, 0.01]) == 1
  expect first_half_size([0.01, 0.01, 0.01, 0.01, 0.3]) == 4
}

type Thousandths = Int where 1 <= it <= 999

// How far the chance that the first half fails is from even, given that the group failed.
fn imbalance(risks: [F64], size: Int) -> F64 {
  var half_passes = 1.0, group_passes = 1.0
  for at, risk in risks {
    if at < size { half_passes *= 1.0 - risk }
    group_passes *= 1.0 - risk
  }

  ((1.0 - half_passes) / (1.0 - group_passes) - 0.5).abs()
}

test "no other cut is more even" (
  first: Thousandths,
  second: Thousandths,
  rest: List<Thousandths>,
) {
  var risks: List<F64> = [F64(first) / 1000.0, F64(second) / 1000.0]
  for risk in rest { risks.push(F64(risk) / 1000.0) }

  chosen = imbalance(risks, first_half_size(risks))
  for size in 1..risks.size { expect chosen <= imbalance(risks, size) + 1e-9 }
}
