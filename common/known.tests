// These counts are on both sides of the largest that a lane holds.
const sample_counts = [0, 1, 254, 255, 256, 1 << 40]

test "counts that share a lane of a sketch, or don't fit in one, are still compared exactly" {
  var part = List.filled(lane_count + 2, 0), counts = List.filled(lane_count + 2, 0)
  (part[0], counts[0]) = (1, 1)
  for step in [1, 1 + lane_count] {
    (part[step], counts[step]) = (each(sample_counts), each(sample_counts))
  }

  var known = Known()
  known.add(part)
  is_part = part[1] <= counts[1] and part[1 + lane_count] <= counts[1 + lane_count]
  expect known.has_part_of(counts, 0) == is_part
  expect (known.find_last_part_of(counts) == 0) == is_part
}
