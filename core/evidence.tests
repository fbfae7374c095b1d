import ./tally { tally_of }

// Berkeley's admissions of 1973, by department, are the textbook case of totals that mislead. R's
// `mantelhaen.test(UCBAdmissions, correct = FALSE)` gives a statistic of 1.5246.
test "the statistic agrees with a published one" {
  men = tally_of([
    (1, 825, 512),
    (2, 560, 353),
    (3, 325, 120),
    (4, 417, 138),
    (5, 191, 53),
    (6, 373, 22),
  ])
  women =
    tally_of([(1, 108, 89), (2, 25, 17), (3, 593, 202), (4, 375, 131), (5, 393, 94), (6, 341, 24)])
  Evidence { surplus, variance } = compare(men, women)
  expect surplus < 0.0
  expect (surplus * surplus / variance).to_fixed(4) == "1.5246"
}

test "the better headline wins, even if the worse one had more of the top position" {
  worse = tally_of([(1, 9000, 900), (2, 1000, 10)])
  better = tally_of([(1, 1000, 200), (2, 9000, 180)])
  expect worse.total.successes > 2 * better.total.successes
  expect compare(worse, better).shows_worse(0.05)
  expect not compare(better, worse).shows_worse(0.05)
  expect compare(better, worse).chance_of_better() > 0.99
}

test "versions that never shared a position say nothing about each other" {
  evidence = compare(tally_of([(1, 1000, 0)]), tally_of([(2, 1000, 1000)]))
  expect evidence == Evidence {}
  expect evidence.chance_of_better() == 0.5
}

test "a tie shows nothing, even if every view or none succeeded" {
  tally = tally_of([(1, 1000, each(0, 500, 1000)), (2, 1, 1)])
  expect not compare(tally, tally).shows_worse(0.05)
  expect compare(tally, tally).chance_of_better() == 0.5
}

test "the chance of being better is within 0.01 of the normal distribution's" {
  // With the prior's, the variance is 100, so these are -1, 0.5 and 2 deviations.
  (surplus, chance) = each((-10.0, 0.1587), (5.0, 0.6915), (20.0, 0.9772))
  expect (Evidence { surplus, variance: 84.0 }.chance_of_better() - chance).abs() < 0.01
}

test "a few lucky views don't beat a version with many" {
  expect not compare(tally_of([(1, 5000, 50)]), tally_of([(1, 3, 3)])).shows_worse(0.05)
}

test "the order of the two versions only changes the sign" (rows: List<(Bool, u8, u8, u8, u8)>) {
  first = tally_of(rows.map(row => (Int(row.0), Int(row.1), Int(row.2))))
  second = tally_of(rows.map(row => (Int(row.0), Int(row.3), Int(row.4))))
  (forward, backward) = (compare(first, second), compare(second, first))
  expect (forward.surplus + backward.surplus).abs() < 1e-9
  expect (forward.variance - backward.variance).abs() < 1e-9
  expect 0.0 <= forward.chance_of_better() <= 1.0
}

test "two versions are only shown to be close by plenty of views with similar results" {
  few = tally_of([(1, 1000, 300)])
  many = tally_of([(1, 20_000, 6000)])
  expect not compare(few, few).shows_close(0.05, 0.1)
  expect compare(many, many).shows_close(0.05, 0.1)
  expect not compare(many, many).shows_close(0.05, 0.0)
  expect not compare(many, tally_of([(1, 20_000, each(5700, 6300))])).shows_close(0.05, 0.1)
}
