import ./tally { tally_of }

const defaults = Settings {}

// Each row is a position, a number of views and how many of those succeeded.
fn version(rows: [(Int, Int, Int)]) -> Version {
  Version { headline: "any", tally: tally_of(rows) }
}

test "a hopeless version is dropped at its minimum of views, and not before" {
  views = each(999, 1000)
  var versions = [version([(1, views, 0)]), version([(1, 5000, 2500)])]
  is_due = views == 1000
  expect drop_losers(edit versions, defaults).has(0) == is_due
  expect verdict(versions, defaults, is_out_of_time: false)
    == if is_due { :winner(1) } else { :running }
}

test "a rival needs its own minimum of views to beat a version" {
  var versions = [version([(1, 5000, 0)]), version([(1, 999, 999)])]
  expect drop_losers(edit versions, defaults).is_empty()
}

// The least that beats 80 successes in 2,000 views was worked out apart from this code.
test "a lead has to be clearer once either version has been reworded, or with more rivals" {
  (ours, theirs, bystanders, least) =
    each((0, 0, 0, 126), (1, 0, 0, 136), (0, 1, 0, 136), (1, 1, 0, 142), (0, 0, 1, 130))
  successes = each(least - 1, least)
  var versions: List<Version> = [
    Version { ..version([(1, 2000, 80)]), revision: ours },
    Version { ..version([(1, 2000, successes)]), revision: theirs },
  ]

  versions.grow_by(bystanders, version([]))
  expect drop_losers(edit versions, defaults).has(0) == (successes == least)
}

test "a small lead drops nobody, but draws more new readers" {
  var versions = [version([(1, 2000, 80)]), version([(1, 2000, 100)])]
  expect drop_losers(edit versions, defaults).is_empty()
  expect shift_traffic(edit versions)
  expect versions[1].weight > 2 * versions[0].weight
}

test "a slight lead doesn't shift traffic, but does decide a draw" {
  (successes, weights) = each((83, [600, 600]), (84, [510, 690]))
  var versions = [version([(1, 2000, 80)]), version([(1, 2000, successes)])]
  expect shift_traffic(edit versions) == (successes == 84)
  expect versions.map(version => Int(version.weight)) == weights
  expect verdict(versions, defaults, is_out_of_time: true) == :draw(1)
}

test "traffic shifts away from a straggler, though the leaders are level" {
  var versions = [version([(1, 2000, 100)]), version([(1, 2000, 100)]), version([(1, 2000, 80)])]
  expect shift_traffic(edit versions)
  expect versions[0].weight == versions[1].weight and versions[1].weight > 2 * versions[2].weight
}

test "a version's weight comes from its strongest rival that's still in the trial" {
  (weak, middle, strong) =
    (version([(1, 2000, 80)]), version([(1, 2000, 90)]), version([(1, 2000, 100)]))
  var pair = [middle, strong]
  expect shift_traffic(edit pair)

  gone = Version { ..version([(1, 2000, 500)]), is_dropped: true }
  (first, second) = each((weak, strong), (strong, weak))
  var crowd = [middle, first, second, gone]
  expect shift_traffic(edit crowd)
  expect crowd[0].weight == pair[0].weight
}

test "versions that beat each other in a circle aren't all dropped" {
  var versions = [
    version([(1, 1000, 500), (3, 1000, 0)]),
    version([(2, 1000, 500), (1, 1000, 0)]),
    version([(3, 1000, 500), (2, 1000, 0)]),
  ]

  expect drop_losers(edit versions, defaults) == [0, 2]
  expect verdict(versions, defaults, is_out_of_time: false) == :winner(1)
}

test "with no evidence, new readers are shared evenly" {
  var versions = [version([]), version([(1, 1000, 900)]), version([(2, 1000, 0)])]
  expect not shift_traffic(edit versions)
  expect versions.map(version => version.weight) == [600, 600, 600]
}

test "it's a draw when all that are left are close, and a tie goes to the first" {
  close = version([(1, 20_000, 6000)])
  dropped = Version { ..version([(1, 1000, 0)]), is_dropped: true }
  unclear = version([(1, 1000, 300)])
  expect verdict([dropped, close, close], defaults, is_out_of_time: false) == :draw(1)
  expect verdict([unclear, close, close], defaults, is_out_of_time: false) == :running
}

// The fewest views that show two versions near 30% to be close were worked out apart from this
// code.
test "a draw takes more views if one version is ahead, or with more versions" {
  (lead, dropped, least) = each((0, 0, 10_930), (50, 0, 15_830), (0, 1, 12_520))
  views = each(least - 10, least)
  var versions: List<Version> = [
    version([(1, views, views * 3 / 10 + lead)]),
    version([(1, views, views * 3 / 10)]),
  ]
  versions.grow_by(dropped, Version { ..version([]), is_dropped: true })
  expect verdict(versions, defaults, is_out_of_time: false)
    == if views == least { :draw(0) } else { :running }
}

test "out of time, it's a draw in favor of the leader, but only once each has had its minimum" {
  views = each(999, 1000)
  var versions = [version([(1, views, 40)]), version([(1, 1000, 50)])]
  expect shift_traffic(edit versions)
  expect verdict(versions, defaults, is_out_of_time: true)
    == if views == 1000 { :draw(1) } else { :running }
}

// Its views are in a position of its own, so it's level with any other.
fn tried(position: Int, weighing_views: Int, revision: Size) -> Version {
  Version { ..version([(position, weighing_views, 0)]), revision }
}

test "a rewording is only passed over for a leader that has had more views that weigh" {
  (most, some_views) = (tried(1, 3000, 1), tried(2, 2000, 1))
  (versions, chosen): (List<Version>, Int) = each(
    ([some_views, most], 1),
    ([some_views, tried(3, 2000, 0)], 0),
    ([some_views, tried(3, 1000, 0), most], 1),
    ([some_views, Version { ..most, is_dropped: true }, tried(3, 1000, 0)], 0),
    ([some_views, Version { ..most, earned_weight: 599 }], 0),
  )

  expect verdict(versions, defaults, is_out_of_time: true) == :draw(chosen)
}

test "a saved draw is for a leader, and can only have passed over rewordings" {
  behind = Version { ..tried(1, 1000, 0), earned_weight: 599 }
  versions = [behind, tried(2, 1000, 1), tried(3, 2000, 0), tried(4, 3000, 0)]
  chosen = each(-1..5)
  expect could_have_reached(:draw(chosen), versions, defaults) == (chosen is 1 | 2)
}
