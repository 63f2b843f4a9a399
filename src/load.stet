// Adds up what goes on the truck: the tubes and fittings of a run's parts, and their weight.
import ./parts { Parts }
import ./stacks { Tubes }
import ./yard { Makeup }

const tube_grams_per_metre = 4400
const fitting_kilograms = 1

pub data Load { makeup: Makeup, tubes: Tubes, base_plates: Int, sleeves: Int, couplers: Int }

pub fn add_up(counted: Parts, take makeup: Makeup) -> Load {
  var tubes = Tubes(), sleeves = 0
  for lifts, quantity in counted.standards {
    stack = makeup.stack(lifts)
    for length, in_each in stack { tubes.get_or_insert(length, 0) += quantity * in_each }
    sleeves += quantity * (stack.values().sum() - 1)
  }

  for length, quantity in counted.ledgers {
    tubes.get_or_insert(makeup.ledger(length), 0) += quantity
  }

  tubes.get_or_insert(makeup.transom, 0) += counted.transoms
  Load {
    makeup,
    tubes,
    base_plates: counted.standards.values().sum(),
    sleeves,
    couplers: 2 * (counted.ledgers.values().sum() + counted.transoms),
  }
}

// Only the total is rounded, and it's rounded up.
pub fn Load.kilograms(self) -> Int {
  millimetres = @tubes.map((length, quantity) => length.units * quantity).sum()
  milligrams = millimetres * tube_grams_per_metre
  milligrams.ceil_div(1_000_000) + (@base_plates + @sleeves + @couplers) * fitting_kilograms
}
