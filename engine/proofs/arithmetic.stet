// A fact about whole numbers that several proofs use.

pub proof fn product_is_within(a: Int, b: Int, most_a: Int, most_b: Int) {
  require a.abs() <= most_a, b.abs() <= most_b
  claim -most_a * most_b <= a * b <= most_a * most_b
}
