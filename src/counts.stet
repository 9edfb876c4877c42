// Arithmetic on piles of plates, which the searches keep as a count for each kind.
import ./plan { Plate }
import ./units { WeightUnit }

// A number for each kind of plate, in the order of the list of kinds that a search was given.
pub type Counts = List<Int>

// A stack for each slot or sleeve.
pub type Stacks = List<Counts>

pub fn added(a: [Int], b: [Int]) -> Counts { List.filled_by(a.size, kind => a[kind] + b[kind]) }

// The plates of all the stacks together.
pub fn total_of(stacks: [Counts], kind_count: Int) -> Counts {
  List.filled_by(kind_count, kind => stacks.sum(stack => stack[kind]))
}

// What's left once the stacks have been taken.
pub fn without(counts: [Int], stacks: [Counts]) -> Counts {
  List.filled_by(counts.size, kind => counts[kind] - stacks.sum(stack => stack[kind]))
}

pub fn with_count(counts: [Int], kind: Int, count: Int) -> Counts {
  var changed = copy counts
  changed[kind] = count
  changed
}

// Sets the counts of the other unit's plates to 0.
pub fn counts_in(unit: WeightUnit, kinds: [Plate], counts: [Int]) -> Counts {
  List.filled_by(kinds.size, kind => if kinds[kind].weight.unit == unit { counts[kind] } else { 0 })
}

pub fn is_within(used: [Int], counts: [Int]) -> Bool {
  every kind, count in used { count <= counts[kind] }
}

// The first kind that `used` has more of than `counts`.
pub fn first_over(used: [Int], counts: [Int]) -> Int? {
  for kind, count in used {
    if count > counts[kind] { return kind }
  }

  none
}
