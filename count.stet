// Counts different placements without keeping them, since there may be millions of large ones.

import splitmix
import ./place { Placement }

// How many of the placements from 0 to `last` are different. `nth` has to give the same one each
// time, since an earlier one is made again if a later one has the same digest.
internal fn count_different(
  last: Int,
  digest: fn(Placement) -> u64,
  nth: fn(Int) -> Placement,
) -> Int {
  // Where each placement first came up. If its digest is taken, it has the next key that's free.
  var firsts = Map<u64, Int>()
  for index in 0..=last {
    placement = nth(index)
    var key = digest(placement)
    while firsts.get(key) is some(earlier) and nth(earlier) != placement { key +%= 1 }
    _ = firsts.get_or_insert(key, index)
  }

  firsts.size
}

internal fn digest_of(placement: Placement) -> u64 {
  var digest = u64.wrap(placement.size)
  for offset in placement.offsets { digest = splitmix.mix(digest) +% u64.wrap(offset) }
  digest
}
