// How near a score comes to the fewest days.

pub table Seal | title: Str {
  gold         | "Gold"
  silver       | "Silver"
  bronze       | "Bronze"
}

pub fn award(days: Int, fewest: Int) -> Seal {
  require 0 <= fewest <= days
  claim (result == :gold) == (days == fewest)
  claim (result == :bronze) == (10 * days > 11 * fewest)
  claim never panics

  if days == fewest { :gold } else if days - fewest <= fewest / 10 { :silver } else { :bronze }
}

expect [100, 101, 110, 111].map(days => award(days, 100)) == [:gold, :silver, :silver, :bronze]
expect [73, 74].map(days => award(days, 67)) == [:silver, :bronze]
