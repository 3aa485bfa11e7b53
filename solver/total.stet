// A sum of i128s that can't overflow. Each free root's penalty grows with the number of nodes, so
// the penalties of some three billion roots would be too much for an i128.

// It stands for high * 2^64 + low.
pub data Total { high: i128 = 0, low: u64 = 0 }

pub fn Total.plus(self, amount: i128) -> Total {
  proved require -(1 << 190) <= @value() <= 1 << 190
  claim result.value() == @value() + amount
  claim never panics

  low = i128(@low) + u64.wrap(amount)
  Total { high: @high + (amount >> 64) + (low >> 64), low: u64.wrap(low) }
}

pub spec fn Total.value(self) -> Int { @high * (1 << 64) + @low }

// Whether this could be the total of so many i128s.
pub spec fn Total.is_within(self, count: Int) -> Bool {
  -(1 << 127) * count <= @value() <= (1 << 127) * count
}
