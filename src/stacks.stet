// Facts about stacks of plates, for the proofs of the searches. None of this runs.
import ./loading { copies_of, length_of, mass_of }
import ./plan { Plate }

pub spec fn without(stack: [Plate], plate: Plate) -> [Plate] { stack.filter(on => on != plate) }

// What's left of a stack when every plate of one kind is taken off.
pub proof fn taking_off(stack: [Plate], plate: Plate) {
  spec rest = without(stack, plate)
  claim mass_of(rest) == mass_of(stack) - copies_of(stack, plate) * plate.weight.mass()
  claim length_of(rest) == length_of(stack) - copies_of(stack, plate) * plate.thickness.nanometers()
  claim mass_of(rest) >= 0 and length_of(rest) >= 0
  claim every other: Plate {
    copies_of(rest, other) == if other == plate { 0 } else { copies_of(stack, other) }
  }
}
