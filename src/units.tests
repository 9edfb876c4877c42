test "weights and lengths are read with a space or without" {
  expect Weight.read("2.5 kg") == Weight { thousandths: 2500, unit: :kg }
  expect Weight.read("0.625lb") == Weight { thousandths: 625, unit: :lb }
  expect Weight.read("10000 kg") == Weight { thousandths: 10_000_000, unit: :kg }
  expect Length.read("16.25 in") == Length { thousandths: 16_250, unit: :inch }
  expect Length.read("41.5cm")?.nanometers() == Length.read("415 mm")?.nanometers()
}

test "an amount that can't be held exactly is refused" {
  text =
    each("", "kg", "5", "-5 kg", "+5 kg", "1e2 kg", "1.2.3 kg", "0.0005 kg", "10000.001 kg", "5 é")
  expect Weight.read(text) is none
}

test "prices have cents at most" {
  expect read_price("6.5") == Money.units(650)
  expect read_price("0") == Money.units(0)
  expect read_price(each("", "-1", "1.005", "1000000.01", "$5")) is none
}

test "a rate is from 0 to 100 with three decimals at most, and ends in a percent sign" {
  expect read_rate(each("8.25%", "8.250%", "8.25 %", "8.2500%"))?.units == 8250
  expect read_rate("0%")?.units == 0 and read_rate("100%")?.units == 100_000
  expect read_rate(each("", "%", ".%", "8.25", "%8", "8%%", "8 2%", "8% off")) is none
  expect read_rate(each("-0%", "-1%", "+1%", "1e1%", "8.2501%", "100.001%")) is none
}

test "a rate is printed without trailing zeros" {
  rates: List<Rate> = [6.250, 8.875, 0.001, 0, 10, 100]
  expect rates.map(rate => rate_text(rate)).join(" ") == "6.25% 8.875% 0.001% 0% 10% 100%"
}

test "what's printed reads back the same" (weight: Weight, length: Length, rate: Rate) {
  expect read_rate(rate_text(rate)) == rate
  expect Weight.read("{weight}") == weight
  expect Length.read("{length}") == length
}

test "a rounded mass is marked" {
  twenty_kg = Weight { thousandths: 20_000, unit: :kg }.mass()
  expect WeightUnit.kg.show(twenty_kg) == "20 kg"
  expect WeightUnit.lb.show(twenty_kg) == "~44.092 lb"
  expect WeightUnit.kg.show(Weight { thousandths: 45_000, unit: :lb }.mass()) == "~20.412 kg"
}
