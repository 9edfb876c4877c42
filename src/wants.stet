// What a bar, a pair or a round asks of the plates, in the terms that the searches use.
import ./demands { Demand }
import ./loading { Target, Window }
import ./plan { Plate }
import ./slots { Copies, Slot, Totals }

// What a bar or a pair asks for: the same mass on each of its sleeves.
pub data Want { window: Window, sleeves: Copies }

// How many plates of one kind the sleeves could hold between them.
pub fn Want.room_for(self, plate: Plate) -> Int {
  @sleeves
    * min(max(@window.high, 0) / plate.weight.mass(), @window.sleeve / plate.thickness.nanometers())
}

pub fn want_of(target: Target) -> Want {
  Want { window: target.window(), sleeves: if target.bar.is_pair { 4 } else { 2 } }
}

pub fn wants_of(demand: Demand) -> List<Want> {
  second = demand.second else return [want_of(demand.first)]
  [want_of(demand.first), want_of(second)]
}

// What all the sleeves have to meet between them.
pub fn whole_of(wants: [Want]) -> Window {
  Window {
    low: wants.sum(want => want.sleeves * want.window.low),
    high: wants.sum(want => want.sleeves * want.window.high),
    sleeve: wants.sum(want => want.sleeves * want.window.sleeve),
  }
}

// The smallest totals that cover all of these windows.
pub fn totals_of(wholes: [Window]) -> Totals {
  var most = Totals { mass: 0, length: 0 }
  for whole in wholes {
    most.mass = max(most.mass, whole.high)
    most.length = max(most.length, whole.sleeve)
  }

  most
}

pub spec fn slot_count(want: Want, is_mirrored: Bool) -> Int {
  if is_mirrored { 1 } else { want.sleeves }
}

pub spec fn is_shaped(slot: Slot, want: Want, is_mirrored: Bool) -> Bool {
  slot.room == want.window.sleeve and slot.copies == if is_mirrored { want.sleeves } else { 1 }
}

// The slots for its sleeves, if each has these masses.
pub fn Want.slots(self, pounds: Int, kilos: Int, is_mirrored: Bool) -> List<Slot> {
  claim result.size == slot_count(self, is_mirrored)
  claim every slot in result {
    slot.pounds == pounds and slot.kilos == kilos and is_shaped(slot, self, is_mirrored)
  }

  slot = Slot { pounds, kilos, room: @window.sleeve, copies: 1 }
  if is_mirrored { [Slot { ..slot, copies: @sleeves }] } else { List.filled(@sleeves, slot) }
}
