// Checks that millions of narrow gaps are refused once they're rounded up past the limit. That's
// too many for a test that isn't optimized.

import ../fieldshuffle { Change, Field, Record, rearranged }

fn main() -> u8 {
  record = Record([Field { name: "a", size: 1, alignment: 1 << 32 }])
  gaps = List.filled((1 << 24) + 1, Change.gap_at_end(1))
  _ = rearranged(record, gaps) catch :too_large { return 0 }
  1
}
