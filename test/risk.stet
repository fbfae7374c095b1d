// Checks how often equal headlines get a winner, at other risks than the default and with many
// versions. slow/risk.stet has the cases that take minutes.
import ./luck { Case, check_risks }

fn main() -> u8 {
  check_risks([
    Case { risk_percent: 1 },
    Case { risk_percent: 5 },
    Case { risk_percent: 50 },
    Case { risk_percent: 90 },
    Case { risk_percent: 20, rewordings: 100, views_between_rewordings: 300 },
    Case { risk_percent: 20, chance: 0.02, rewordings: 3, views_between_rewordings: 20_000 },
    Case { risk_percent: 5, versions: 3 },
    Case { risk_percent: 90, versions: 3 },
    Case { risk_percent: 50, versions: 8, rewordings: 8 },
  ])
}
