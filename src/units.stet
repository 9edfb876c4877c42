// Weights, lengths and money. Each is a whole number of some tiny unit, so nothing is ever rounded
// until it's printed.

type Amount = Decimal(3)

// An amount as it was written, from 0 to 10,000 with three decimal places.
pub type Thousandths = Int where 0 <= it <= 10_000_000

// A mass counts hundred-billionths of a kilogram, the largest unit that divides both 0.001 lb and
// 0.001 kg.
pub type Mass = Int where 0 <= it <= max_mass
pub const max_mass = 1_000_000_000_000_000

pub type Nanometers = Int where 0 <= it <= 254_000_000_000

pub type Money = Decimal(2)
pub type Price = Money where 0 <= it <= 1_000_000

pub type Percent = Decimal(3)
pub type Rate = Percent where 0 <= it <= 100

pub table WeightUnit | thousandth: Mass {
  lb                 | 45_359_237
  kg                 | 100_000_000
}

pub table LengthUnit | symbol: Str | thousandth: Nanometers {
  mm                 | "mm"        | 1_000
  cm                 | "cm"        | 10_000
  inch               | "in"        | 25_400
}

pub data Weight { thousandths: Thousandths, unit: WeightUnit }
pub data Length { thousandths: Thousandths, unit: LengthUnit }

pub fn Weight.mass(self) -> Mass {
  // A kilogram is 10^11, and a pound is 0.45359237 kg by definition.
  claim if @unit is :kg { result * 1000 == @thousandths * 100_000_000_000 }
  claim if @unit is :lb { result * 1000 == @thousandths * 45_359_237_000 }

  @thousandths * @unit.thousandth
}

pub fn Length.nanometers(self) -> Nanometers {
  // An inch is 25.4 mm by definition.
  claim if @unit is :mm { result * 1000 == @thousandths * 1_000_000 }
  claim if @unit is :cm { result * 1000 == @thousandths * 10_000_000 }
  claim if @unit is :inch { result * 1000 == @thousandths * 25_400_000 }

  @thousandths * @unit.thousandth
}

// Reads digits with a decimal point or without, and refuses a sign or an exponent.
fn read_plain<D: Decimal>(text: Str) -> D? {
  if text.bytes.all(byte => byte.is_digit() or byte == '.') { D.read(text) } else { none }
}

// Splits "2.5 kg" or "2.5kg" into its amount and its unit.
fn read_amount(text: Str) -> (Thousandths, Str)? {
  unit_start = try text.bytes.find_where(byte => not byte.is_digit() and byte != '.')
  amount = try read_plain<Amount>(text[..unit_start])
  (try Thousandths.of(amount.units), text[unit_start..].trim())
}

pub fn Weight.read(text: Str) -> Weight? {
  (thousandths, symbol) = try read_amount(text)
  Weight { thousandths, unit: try WeightUnit.from_name(symbol) }
}

pub fn Length.read(text: Str) -> Length? {
  (thousandths, symbol) = try read_amount(text)
  Length { thousandths, unit: try LengthUnit.all.first_where(unit => unit.symbol == symbol) }
}

pub fn read_price(text: Str) -> Price? { Price.of(try read_plain<Money>(text)) }

pub fn read_rate(text: Str) -> Rate? {
  number = try text.strip_suffix("%")
  Rate.of(try read_plain<Percent>(number.trim()))
}

fn amount_text(thousandths: Int) -> Text {
  Amount.units(thousandths).text().without_trailing_zeros()
}

pub fn rate_text(rate: Rate) -> Text { "{amount_text(rate.units)}%" }

pub Weight is Shown {
  fn text(self) -> Text { "{amount_text(@thousandths)} {@unit.name}" }
}

pub Length is Shown {
  fn text(self) -> Text { "{amount_text(@thousandths)} {@unit.symbol}" }
}

// Shows a mass to three decimal places, after a "~" if that isn't exact.
pub fn WeightUnit.show(self, mass: Int) -> Text {
  mark = if mass % @thousandth == 0 { "" } else { "~" }
  "{mark}{amount_text((mass + @thousandth / 2) / @thousandth)} {@name}"
}
