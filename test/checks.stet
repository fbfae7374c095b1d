// Prints a script's figures beside their limits, and counts those that are outside them.
pub type Checks { failures: Int = 0 }

pub fn Checks.new() -> Checks { Checks {} }

pub fn Checks.at_most(edit self, limit: Int, figure: Int, name: Str) {
  @add(figure <= limit, "{name}: {figure} (at most {limit})")
}

pub fn Checks.at_least(edit self, limit: Int, figure: Int, name: Str) {
  @add(figure >= limit, "{name}: {figure} (at least {limit})")
}

fn Checks.add(edit self, holds: Bool, line: Str) {
  Console.print("{if holds { "ok    " } else { "FAILED" }} {line}")
  if not holds { @failures += 1 }
}

pub fn Checks.exit_code(self) -> u8 {
  if @failures == 0 { 0 } else { 1 }
}
