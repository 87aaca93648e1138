// The work that a call may still do.

pub type Budget { pub readonly left: Size }

pub fn Budget.new(units: Size) -> Budget {
  claim result.left == units

  Budget { left: units }
}

// Returns false, and spends nothing, if there isn't enough left.
pub fn Budget.spend(edit self, units: Size) -> Bool {
  claim result == (units <= old @left)
  claim @left == if result { old @left - units } else { old @left }

  if units > @left { return false }
  @left -= units
  true
}
