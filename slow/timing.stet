// What the scripts that time pairs share.

// The pairs of one period. Keys that return get new partners in each period.
pub data Stream { keys: Int, partners: Int, is_side_by_side: Bool, keys_return: Bool = false }

pub fn Stream.size(self) -> Int { @keys * @partners }

// Returns a period's nth key and partner.
pub fn Stream.pair(self, n: Int, period: Int = 0) -> ([u8; 8], [u8; 8]) {
  (key, partner) = if @is_side_by_side {
    (n % @keys, n / @keys)
  } else {
    (n / @partners, n % @partners)
  }

  first_key = if @keys_return { 0 } else { period * @keys }
  (u64(first_key + key).le_bytes(), u64(period * @partners + partner).le_bytes())
}

pub fn micros_each(start: MonotonicTime, count: Int) -> Text {
  "{((Clock.monotonic() - start).float_seconds() * 1e6 / F64(count)).to_fixed(2)} µs"
}
