// Facts about whole numbers that several proofs use.

pub proof fn root_grows(low: Int, high: Int) {
  require high >= 0, low * low <= high * high
  claim low <= high
}

pub proof fn product_is_bounded(a: Int, b: Int, most_a: Int, most_b: Int) {
  require -most_a <= a <= most_a, -most_b <= b <= most_b
  claim -most_a * most_b <= a * b <= most_a * most_b
}
