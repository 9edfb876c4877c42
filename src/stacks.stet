// Facts about stacks of plates, for the proofs of the searches. None of this runs.
import ./loading { copies_of, length_of, mass_of }
import ./plan { Plate }
import ./units { WeightUnit, max_mass }

pub spec fn without(stack: [Plate], plate: Plate) -> [Plate] { stack.filter(on => on != plate) }

// What's left of a stack when every plate of one kind is taken off.
pub proof fn taking_off(stack: [Plate], plate: Plate) {
  spec rest = without(stack, plate)
  claim mass_of(rest) == mass_of(stack) - copies_of(stack, plate) * plate.weight.mass()
  claim length_of(rest) == length_of(stack) - copies_of(stack, plate) * plate.thickness.nanometers()
  claim mass_of(rest) >= 0 and length_of(rest) >= 0
  claim every other: Plate {
    copies_of(rest, other) == if other == plate { 0 } else { copies_of(stack, other) }
  }
}

pub spec fn part_in(unit: WeightUnit, stack: [Plate]) -> [Plate] {
  stack.filter(on => on.weight.unit == unit)
}

pub proof fn sorting_by_unit(stack: [Plate]) {
  spec pounds = part_in(:lb, stack)
  spec kilos = part_in(:kg, stack)
  claim mass_of(pounds) + mass_of(kilos) == mass_of(stack)
  claim length_of(pounds) + length_of(kilos) == length_of(stack)
  claim min(mass_of(pounds), mass_of(kilos)) >= 0 and min(length_of(pounds), length_of(kilos)) >= 0
  claim every unit: WeightUnit, plate: Plate {
    copies_of(part_in(unit, stack), plate)
      == if plate.weight.unit == unit { copies_of(stack, plate) } else { 0 }
  }
}

pub spec fn mass_in(unit: WeightUnit, stack: [Plate]) -> Int {
  claim result >= 0 and result == mass_of(part_in(unit, stack))

  stack.sum(on => if on.weight.unit == unit { on.weight.mass() } else { 0 })
}

pub proof fn taking_off_in(unit: WeightUnit, stack: [Plate], plate: Plate) {
  claim mass_in(unit, without(stack, plate))
    == mass_in(unit, stack)
      - if plate.weight.unit == unit { copies_of(stack, plate) * plate.weight.mass() } else { 0 }
}

spec fn thousandths_of(stack: [Plate]) -> Int { stack.sum(on => on.weight.thousandths) }

proof fn whole_thousandths(stack: [Plate]) {
  claim mass_of(part_in(:lb, stack)) == 45_359_237 * thousandths_of(part_in(:lb, stack))
  claim mass_of(part_in(:kg, stack)) == 100_000_000 * thousandths_of(part_in(:kg, stack))
}

// The lightest stack of pounds that a stack of kilograms can match is 100,000 lb. So below that,
// sides that balance have the same mass in pounds, and the same in kilograms.
pub proof fn each_unit_balances(left: [Plate], right: [Plate]) {
  require mass_of(left) == mass_of(right) and mass_of(left) <= max_mass
  claim mass_of(part_in(:lb, left)) == mass_of(part_in(:lb, right))
  claim mass_of(part_in(:kg, left)) == mass_of(part_in(:kg, right))

  // Each side is its pounds plus its kilograms.
  sorting_by_unit(left)
  sorting_by_unit(right)
  whole_thousandths(left)
  whole_thousandths(right)
  pounds = thousandths_of(part_in(:lb, left)) - thousandths_of(part_in(:lb, right))
  kilos = thousandths_of(part_in(:kg, right)) - thousandths_of(part_in(:kg, left))

  // The left's extra pounds weigh as much as the right's extra kilograms.
  prove 45_359_237 * pounds == 100_000_000 * kilos

  // 45,359,237 and 100,000,000 have no common divisor, as this pair of multiples shows.
  prove pounds == 100_000_000 * (35_396_173 * kilos - 16_055_434 * pounds)
}
