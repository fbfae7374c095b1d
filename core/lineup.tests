test "new readers are shared by weight, and none go to a dropped version" {
  versions = [
    Version { headline: "a", weight: 200 },
    Version { headline: "b", weight: 1000, is_dropped: true },
    Version { headline: "c", weight: 800 },
  ]

  var rng = random.new(1), picks = [0; 3]
  for _ in 0..10_000 { picks[pick(versions, edit rng)] += 1 }
  expect 1880 < picks[0] < 2120  // That's 2,000, within three standard deviations.
  expect picks[1] == 0
}

fn saved_versions() -> List<SavedVersion> {
  tally = tally.tally_of([(2, 10, 3), (1, 5, 5)])
  [
    Version {
      headline: "a",
      revision: 2,
      readers_before: 7,
      weight: 300,
      earned_weight: 310,
      tally,
    },
    Version { headline: "a", is_dropped: true },
    Version { headline: "b" },
  ].map(version => version.save())
}

test "versions are restored as they were saved, with their groups in the same order" {
  versions = restore(saved_versions()) else panic("they were just saved")
  expect versions.map(version => version.save()) == saved_versions()
  expect versions[0].tally.groups.keys().map(group => group.position) == [2, 1]
}

test "saved versions are refused for a blank headline, a twin or impossible counts" {
  var saved = saved_versions()
  match each(0..6) {
    0 => saved[1].headline = " "
    1 => saved[2].headline = "a"
    2 => saved[0].tally.total.successes += 1
    3 => saved[0].tally.total.clicks = 16
    4 => saved[0].tally.groups.value_at(0).successes += 1
    else => saved[0].tally.groups.value_at(1).clicks += 1
  }

  expect restore(saved) is none
}
