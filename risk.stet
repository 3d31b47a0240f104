// The arithmetic of pooling. A risk is the chance that an item is bad, or that a group holds a bad
// item. Items are taken to be bad independently of each other.
//
// A test tells the most when it's as likely to fail as to pass, so both pools and halves aim for
// that. Nothing here can make a verdict wrong: a poor choice only costs more tests.

// Above this risk, which is (3 - √5) / 2, no way of pooling beats testing items one at a time
// (Ungar, 1960).
const isolation_risk = 0.381966011250105

// The risk of two groups together. The usual 1 - (1 - a)(1 - b) would round tiny risks to zero.
pub fn combined(a: F64, b: F64) -> F64 { a + b - a * b }

pub fn is_risky(item_risk: F64) -> Bool {
  // README.md rounds the threshold to 38.2%.
  claim if item_risk >= 0.382 { result }
  claim if item_risk <= 0.3819 { not result }

  item_risk >= isolation_risk
}

// Whether adding an item brings a pool's risk nearer to one half. A risky item joins no pool.
pub fn should_join(pool_risk: F64, item_risk: F64) -> Bool {
  not is_risky(item_risk) and pool_risk + combined(pool_risk, item_risk) < 1.0
}

// Splits a group that's known to hold a bad item, and returns how many items go in the first half.
// The halves are equally suspect when the first bad item is as likely to be in one as in the other,
// and this is the cut that comes nearest to that.
pub fn first_half_size(risks: [F64]) -> Size {
  require risks.size >= 2
  claim 1 <= result < risks.size

  var group_risk = 0.0
  for risk in risks { group_risk = combined(group_risk, risk) }

  var size = 1, half_risk = risks[0]
  while size < risks.size - 1 {
    wider_risk = combined(half_risk, risks[size])
    if half_risk + wider_risk >= group_risk { break }
    half_risk = wider_risk
    size += 1
  }

  size
}
