test "a total carries and borrows" {
  expect Total {}.plus(-1) == Total { high: -1, low: u64.max_value() }
  expect Total {}.plus(u64.max_value()).plus(2) == Total { high: 1, low: 1 }
}

test "a total may be too large for an i128, and come back" {
  amount: i128 = each(1 << 126, -(1 << 126))
  large = Total {}.plus(amount).plus(amount).plus(amount).plus(amount)
  expect large == Total { high: amount >> 62, low: 0 }
  expect large.plus(-amount).plus(-amount).plus(-amount) == Total {}.plus(amount)
}
