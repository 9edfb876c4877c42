// A table of sums for each unit. Pounds never balance kilograms, so the searches keep them apart.
import ./plan { Plate }
import ./slots { Slot, Totals }
import ./sums { Sum, Sums, adds_copies, is_free_table, length_for }

pub data Tables { pounds: Frozen<Sums>, kilos: Frozen<Sums> }

pub spec fn Tables.are_free(self) -> Bool { is_free_table(@pounds) and is_free_table(@kilos) }

pub spec fn Tables.allow(self, pounds: Int, kilos: Int, room: Int) -> Bool {
  any a in @pounds, b in @kilos {
    a.mass == pounds and b.mass == kilos and a.length + b.length <= room
  }
}

pub spec fn adds_plates(
  grown: Tables,
  before: Tables,
  count: Int,
  plate: Plate,
  most: Totals,
) -> Bool {
  item = Sum { mass: plate.weight.mass(), length: plate.thickness.nanometers() }
  if plate.weight.unit is :lb {
    grown.kilos == before.kilos and every n in 0..=count {
      adds_copies(grown.pounds, before.pounds, n, item, most.mass, most.length)
    }
  } else {
    grown.pounds == before.pounds and every n in 0..=count {
      adds_copies(grown.kilos, before.kilos, n, item, most.mass, most.length)
    }
  }
}

pub fn Tables.of_no_plates() -> Tables {
  claim result.are_free() and result.allow(0, 0, 0)

  empty = Frozen.of(sums.no_plates())
  Tables { pounds: empty, kilos: empty }
}

// Allows up to `count` more of this plate in each sum, at `cost` each, as far as `most` goes.
pub fn Tables.with_copies(self, count: Int, plate: Plate, most: Totals, cost: Int = 0) -> Tables {
  claim if @are_free() and cost == 0 {
    result.are_free() and adds_plates(result, self, count, plate, most)
  }

  if count == 0 { return self }
  item = Sum { mass: plate.weight.mass(), cost, length: plate.thickness.nanometers() }
  own = if plate.weight.unit is :lb { @pounds[..] } else { @kilos[..] }
  grown = Frozen.of(sums.with_copies(own, count, item, most.mass, most.length))
  if plate.weight.unit is :lb {
    Tables { ..self, pounds: grown }
  } else {
    Tables { ..self, kilos: grown }
  }
}

// Whether plates that cost nothing might fill the slot, if it had them all to itself.
pub fn Tables.may_fill(self, slot: Slot) -> Bool {
  claim if @are_free() and @allow(slot.pounds, slot.kilos, slot.room) { result }

  in_pounds = length_for(@pounds, slot.pounds) else return false
  in_kilos = length_for(@kilos, slot.kilos) else return false
  in_pounds + in_kilos <= slot.room
}

// A measure of the work that the tables take to build and to read.
pub fn Tables.sum_count(self) -> Int { @pounds.size + @kilos.size }
