// Only a long run comes close to using up each wording's share of the risk, so it's these cases
// that show shares which add up to too much. They take a few minutes.
import /test/luck { Case, check_risks }

fn main() -> u8 {
  check_risks([
    Case { risk_percent: 20, views_between_rewordings: 100_000, trials: 3000 },
    Case { risk_percent: 50, views_between_rewordings: 100_000, trials: 2000 },
  ])
}
