expect blend([7.0], [1.0]) == 7.0
expect blend([10.0, 20.0], [0.75, 0.25]) == 12.5
expect blend([-4.0, 8.0, 2.0], [0.5, 0.25, 0.25]) == 0.5
expect blend([-1e100, 3.0], [0.0, 1.0]) == 3.0
expect blend([-1e100, 1e100], [0.5, 0.5]) == 0.0

test "rounding doesn't move the blend of equal values" {
  count = each(1..50)
  value = each(0.1, -7.3, 1e100, 5e-324)
  shares = List<Share>.filled(count, 1.0 / F64(count))
  expect blend(List.filled(count, value), shares) == value
}

test is_usable {
  0.0            => true
  1e100          => true
  -1e100         => true
  1.1e100        => false
  -1.1e100       => false
  F64.infinity() => false
  F64.nan()      => false
}
