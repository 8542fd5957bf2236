// Chances, kept as whole numbers of deals so that comparing them involves no rounding.

// There are at most 52!/42! deals, and a hundred times that still fits in an Int.
pub data Chance { deals: Int, out_of: Int }

pub fn Chance.is_above(self, percent: Int) -> Bool { @deals * 100 > @out_of * percent }
pub fn Chance.is_impossible(self) -> Bool { @deals == 0 }
pub fn Chance.is_even(self) -> Bool { @deals * 2 == @out_of }
pub fn Chance.is_certain(self) -> Bool { @deals == @out_of }
pub fn Chance.fraction(self) -> F64 { F64(@deals) / F64(@out_of) }

// The chance that it doesn't happen.
pub fn Chance.opposite(self) -> Chance { Chance { deals: @out_of - @deals, out_of: @out_of } }

// Rounding never makes a long shot look impossible, or a near thing look certain.
pub fn Chance.text(self) -> Text {
  // The figure is the nearest whole percentage, and a half rounds up.
  claim every shown in 1..100 {
    if @out_of > 0 and (2 * shown - 1) * @out_of <= 200 * @deals < (2 * shown + 1) * @out_of {
      result == "{shown}%"
    }
  }

  claim if 0 < 200 * @deals < @out_of { result == "<1%" }
  claim if 0 < 200 * (@out_of - @deals) <= @out_of { result == ">99%" }
  claim if 0 <= @deals <= @out_of {
    (result == "0%") == (@deals == 0) and (result == "100%") == (@deals == @out_of)
  }

  percent = (@deals * 100 + @out_of / 2) / @out_of
  if percent == 0 and not @is_impossible() { return "<1%" }
  if percent == 100 and not @is_certain() { return ">99%" }
  "{percent}%"
}

// How many of the deals that are still possible make each answer right.
pub data Odds { deals: List<Int> }

pub fn Odds.total(self) -> Int { @deals.sum() }

pub fn Odds.chance(self, answer: Int) -> Chance {
  require 0 <= answer < @deals.size
  claim result.deals == @deals[answer] and result.out_of == @deals.sum()

  Chance { deals: @deals[answer], out_of: @total() }
}

pub fn Odds.favorite(self) -> Int {
  require not @deals.is_empty()
  claim 0 <= result < @deals.size
  claim every deals in @deals { deals <= @deals[result] }

  var favorite = 0
  for answer, deals in @deals {
    if deals > @deals[favorite] { favorite = answer }
  }

  favorite
}
