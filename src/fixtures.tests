// Short ways to write values in tests.
import ./loading { Target }
import ./plan { Bar, Lot, Plate }
import ./units { Length, Weight }

pub fn weight(text: Str) -> Weight { Weight.read(text) else panic("a test has a bad weight") }
pub fn length(text: Str) -> Length { Length.read(text) else panic("a test has a bad length") }

pub fn plate(weight_text: Str, thickness_text: Str) -> Plate {
  Plate { weight: weight(weight_text), thickness: length(thickness_text) }
}

pub fn bar(weight_text: Str, sleeve_text: Str) -> Bar {
  Bar { name: "bar", weight: weight(weight_text), sleeve: length(sleeve_text) }
}

pub fn pair(weight_text: Str, sleeve_text: Str) -> Bar {
  Bar { ..bar(weight_text, sleeve_text), name: "pair", is_pair: true }
}

pub fn target(on: Bar, total: Str, tolerance: Str = "0 lb") -> Target {
  Target { bar: on, weight: weight(total), tolerance: weight(tolerance) }
}

pub fn lot(count: Size, size: Str, thickness: Str) -> Lot {
  Lot { plate: plate(size, thickness), count }
}
