test "new readers are shared by weight, and none go to a dropped version" {
  versions = [
    Version { headline: "a", weight: 200 },
    Version { headline: "b", weight: 1000, is_dropped: true },
    Version { headline: "c", weight: 800 },
  ]

  var rng = random.new(1), picks = [0; 3]
  for _ in 0..10_000 { picks[pick(versions, edit rng)] += 1 }
  expect 1880 < picks[0] < 2120  // That's 2,000, within three standard deviations.
  expect picks[1] == 0
}
