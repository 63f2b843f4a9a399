// Adds up what goes on the truck: the tubes and fittings of a run's parts, and their weight.
import ./parts { Parts }
import ./scaffold { Metres }
import ./stacks { Tubes }
import ./yard { Makeup }

const tube_grams_per_metre = 4400
const fitting_kilograms = 1

pub data Load { makeup: Makeup, tubes: Tubes, base_plates: Int, sleeves: Int, couplers: Int }

pub fn add_up(counted: Parts, take makeup: Makeup) -> Load {
  claim identical(result.makeup, makeup) and result.is_exact_for(counted)

  spec standards = counted.standards.entry_list()
  spec ledgers = counted.ledgers.entry_list()
  var tubes = Tubes(), sleeves = 0
  for top, quantity in counted.standards {
    invariant sleeves + sleeves_in(_rest.entry_list(), makeup) == sleeves_in(standards, makeup)
    invariant every size: Metres {
      (tubes.get(size) else 0) + in_standards(_rest.entry_list(), makeup, size)
        == in_standards(standards, makeup, size)
    }

    stack = makeup.stack(top)
    add_stacks(edit tubes, stack, quantity)
    sleeves += quantity * (stack.values().sum() - 1)
  }

  for length, quantity in counted.ledgers {
    invariant every size: Metres {
      (tubes.get(size) else 0) + in_ledgers(_rest.entry_list(), makeup, size)
        == in_standards(standards, makeup, size) + in_ledgers(ledgers, makeup, size)
    }

    tubes.get_or_insert(makeup.ledger(length), 0) += quantity
  }

  tubes.get_or_insert(makeup.transom, 0) += counted.transoms
  Load {
    makeup,
    tubes,
    base_plates: counted.standards.values().sum(),
    sleeves,
    couplers: 2 * (counted.ledgers.values().sum() + counted.transoms),
  }
}

fn add_stacks(edit tubes: Tubes, stack: Tubes, quantity: Int) {
  claim every size: Metres {
    (tubes.get(size) else 0) == ((old tubes).get(size) else 0) + quantity * (stack.get(size) else 0)
  }

  for length, in_each in stack { tubes.get_or_insert(length, 0) += quantity * in_each }
}

// Only the total is rounded, and it's rounded up.
pub fn Load.kilograms(self) -> Int {
  // In tenths of a gram.
  spec exact = 44 * stacks.millimetres_of(@tubes) + 10_000 * (@base_plates + @sleeves + @couplers)
  claim 10_000 * (result - 1) < exact <= 10_000 * result

  millimetres = @tubes.map((length, quantity) => length.units * quantity).sum()
  milligrams = millimetres * tube_grams_per_metre
  milligrams.ceil_div(1_000_000) + (@base_plates + @sleeves + @couplers) * fitting_kilograms
}

// The rest of this file defines the terms that the claims use.

pub spec fn Load.is_exact_for(self, counted: Parts) -> Bool {
  standards = counted.standards.entry_list()
  ledgers = counted.ledgers.entry_list()
  (every length: Metres {
    (@tubes.get(length) else 0)
      == in_standards(standards, @makeup, length)
        + in_ledgers(ledgers, @makeup, length)
        + if @makeup.transom == length { counted.transoms } else { 0 }
  })
    and @base_plates == counted.standards.values().sum()
    and @sleeves == sleeves_in(standards, @makeup)
    and @couplers == 2 * counted.ledgers.values().sum() + 2 * counted.transoms
}

// How many tubes of this length these standards take.
spec fn in_standards(standards: [MapEntry<Int, Int>], makeup: Makeup, length: Metres) -> Int {
  standards.sum(row => {
    if makeup.standards.get(row.key) is some(tubes) {
      row.value * (tubes.get(length) else 0)
    } else {
      0
    }
  })
}

spec fn in_ledgers(ledgers: [MapEntry<Metres, Int>], makeup: Makeup, length: Metres) -> Int {
  ledgers.sum(row => {
    if makeup.ledgers.get(row.key) is some(tube) and tube == length { row.value } else { 0 }
  })
}

spec fn sleeves_in(standards: [MapEntry<Int, Int>], makeup: Makeup) -> Int {
  standards.sum(row => {
    if makeup.standards.get(row.key) is some(tubes) {
      row.value * (tubes.values().sum() - 1)
    } else {
      0
    }
  })
}
