// How large a translation may be.

pub type Limit = Int where it >= 1

pub data Limits {
  // Over 10,000 counts as 10,000, or as the number of alternatives typed if that's more.
  max_patterns: Limit = 16,
  // The bytes of UTF-8 in each pattern.
  max_length: Limit = 1000,
}

const pattern_ceiling = 10_000

// `alternatives` is how many were typed. The stages are only given limits that have been through
// this.
pub fn Limits.under_ceiling(self, alternatives: Int) -> Limits {
  Limits { ..self, max_patterns: min(@max_patterns, max(pattern_ceiling, alternatives)) }
}

internal fn Limits.total_bytes(self) -> Int {
  @max_patterns.checked_mul(@max_length) else Int.max_value()
}
