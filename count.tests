type Few = Int where 0 <= it <= 3

test "the count is exact, however many placements share a digest" (
  drawn: List<(Few, Few)>,
  mask: Few,
) {
  placements = drawn.map(((offset, size)) => Placement { offsets: [offset], size })
  counted = count_different(
    placements.size - 1,
    placement => digest_of(placement) & u64(mask),
    index => placements[index],
  )

  expect counted == Set.of(placements).size
}
