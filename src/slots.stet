// What a search wants on one sleeve, once it's been decided how much of that is in each unit.
import ./plan { Plate }
import ./units { WeightUnit }

// A stack that's wanted, with these masses in no more than `room` nanometers. On a mirrored bar,
// one slot stands for all the sleeves, and takes that many copies of its stack.
pub data Slot { pounds: Int, kilos: Int, room: Int, copies: Copies = 1 }
pub Slot is Ordered

pub type Copies = Int where 1 <= it <= 4

pub fn Slot.mass_in(self, unit: WeightUnit) -> Int {
  if unit is :lb { @pounds } else { @kilos }
}

// The slot without the other unit's mass.
pub fn Slot.only(self, unit: WeightUnit) -> Slot {
  if unit is :lb { Slot { ..self, kilos: 0 } } else { Slot { ..self, pounds: 0 } }
}

pub spec fn is_after(next: Slot, rest: Slot, count: Int, plate: Plate) -> Bool {
  mass = count * plate.weight.mass()
  next.pounds == rest.pounds - (if plate.weight.unit is :lb { mass } else { 0 })
    and next.kilos == rest.kilos - (if plate.weight.unit is :kg { mass } else { 0 })
    and next.room == rest.room - count * plate.thickness.nanometers()
    and next.copies == rest.copies
}

// What's still wanted once the stack has `count` of this plate.
pub fn Slot.after(self, count: Int, plate: Plate) -> Slot {
  claim is_after(result, self, count, plate)

  mass = count * plate.weight.mass()
  room = @room - count * plate.thickness.nanometers()
  if plate.weight.unit is :lb {
    Slot { ..self, pounds: @pounds - mass, room }
  } else {
    Slot { ..self, kilos: @kilos - mass, room }
  }
}

pub spec fn most_of(plate: Plate, slot: Slot) -> Int {
  slot.copies * min(
    slot.mass_in(plate.weight.unit) / plate.weight.mass(),
    slot.room / plate.thickness.nanometers(),
  )
}

// How many plates of one kind the slot could take.
pub fn Slot.room_for(self, plate: Plate) -> Int {
  claim result == most_of(plate, self)

  @copies
    * min(@mass_in(plate.weight.unit) / plate.weight.mass(), @room / plate.thickness.nanometers())
}

// The most that any question will ask for, on all of its sleeves together.
pub data Totals { mass: Int, length: Int }

pub fn Slot.is_within(self, most: Totals) -> Bool {
  max(@pounds, @kilos) <= most.mass and @room <= most.length
}
