// Exact decimal quantities of any size. Each level of a parts list can add decimal places, as in
// 0.25 of a sheet that takes 0.125 l of paint, so no fixed number of places would do.
part proofs/quantity

import big { Integer, Nat }
import system

// The number `digits / 10^places`. Its fraction never ends in 0, so `==` compares values.
pub type Quantity { digits: Integer, pub readonly places: Size }
  claim @places == 0 or @digits.value() % 10 != 0

// Claims have only whole numbers, so they count in a unit so small that every quantity is a whole
// number of them. This is how many of those make `10^-places`.
pub spec fn unit(places: Int) -> Int {
  opaque

  claim result > 0

  big.power(10, Size.largest() - places)
}

// The exact value, in which 1 is `unit(0)`.
pub spec fn Quantity.value(self) -> Int { @digits.value() * unit(@places) }

// The product of two values. `times` claims that this division leaves nothing over.
pub spec fn multiplied(a: Int, b: Int) -> Int {
  opaque

  claim if a >= 0 and b >= 0 { result >= 0 }
  claim if a == 0 or b == 0 { result == 0 }

  a * b / unit(0)
}

// Returns `units / 10^places`.
pub fn Quantity.of_units(units: Integer, places: Size) -> Quantity {
  claim result.value() == units.value() * unit(places)

  var digits = copy units, shortest = places
  while shortest > 0 {
    invariant digits.value() * unit(shortest) == units.value() * unit(places)

    division = digits.div_rem_truncated(Integer.from_int(10)) else panic("10 isn't 0")
    if not division.remainder.is_zero() { break }
    digits = division.quotient
    shortest -= 1
  }

  Quantity { digits, places: shortest }
}

pub fn Quantity.whole(count: Int) -> Quantity {
  claim result.value() == count * unit(0)

  Quantity { digits: Integer.from_int(count), places: 0 }
}

// Whether the text is digits, of which there's at least one, with at most one point among them.
spec fn is_number(text: [u8]) -> Bool {
  point = text.find_or_end('.')
  (every at, c in text { at == point or '0' <= c <= '9' }) and text != "" and text != "."
}

spec fn written_value(text: [u8]) -> Int {
  point = text.find_or_end('.')
  fraction = text[min(point + 1, text.size)..]
  value_of_digits(text[..point] + fraction, 10) * unit(fraction.size)
}

// Reads digits with an optional decimal point. A sign, an exponent or a comma isn't accepted.
pub fn Quantity.parse(text: Str) -> Quantity? {
  claim if result is some(quantity) { quantity.value() == written_value(text) }
  claim (result is not none) == is_number(text)

  (whole, after_point) = text.cut('.')
  fraction = after_point else ""
  digits = try Nat.parse_decimal("{whole}{fraction}", system.no_limit)
  Quantity.of_units(digits.to_integer(), fraction.size)
}

// Returns the quantity as a whole number of units of `10^-places`.
pub fn Quantity.in_units(self, places: Size) -> Integer {
  require places >= @places
  claim result.value() * unit(places) == @value()

  proof unit_scales(@places, places)
  if places == @places { return @digits }
  @digits.mul(Integer.from_int(10).pow(places - @places))
}

pub fn Quantity.plus(self, other: Quantity) -> Quantity {
  claim result.value() == @value() + other.value()

  places = max(@places, other.places)
  Quantity.of_units(@in_units(places).add(other.in_units(places)), places)
}

pub fn Quantity.minus(self, other: Quantity) -> Quantity {
  claim result.value() == @value() - other.value()

  places = max(@places, other.places)
  Quantity.of_units(@in_units(places).sub(other.in_units(places)), places)
}

pub fn Quantity.times(self, other: Quantity) -> Quantity {
  claim result.value() * unit(0) == @value() * other.value()
  claim result.value() == multiplied(@value(), other.value())
  claim if @value() > 0 and other.value() > 0 { result.value() > 0 }

  places: Size = @places + other.places
  proof unit_products(@places, other.places)
  Quantity.of_units(@digits.mul(other.digits), places)
}

pub fn Quantity.at_most(self, limit: Quantity) -> Quantity {
  claim result.value() == min(@value(), limit.value())

  if @minus(limit).is_negative() { self } else { limit }
}

pub fn Quantity.abs(self) -> Quantity {
  claim result.value() == max(@value(), -@value())

  Quantity { digits: @digits.abs(), places: @places }
}

pub fn Quantity.is_zero(self) -> Bool {
  claim result == (@value() == 0)

  @digits.is_zero()
}

pub fn Quantity.is_negative(self) -> Bool {
  claim result == (@value() < 0)

  prove @digits.negative == (@digits.value() < 0) by {
    @digits.magnitude.equals_by_value(Nat.zero())
  }

  @digits.negative
}

// So `==` and a Map's keys treat 2.5 and 2.50 as the same, and nothing else.
pub proof fn equal_by_value(a: Quantity, b: Quantity) {
  claim (a == b) == (a.value() == b.value())

  a.digits.equals_by_value(b.digits)
  if a.places < b.places { differ(a, b) }
  if b.places < a.places { differ(b, a) }
}

pub Quantity is Shown {
  fn text(self) -> Text {
    claim shows(result, @value())

    magnitude = @unsigned_text()
    if @is_negative() { "-{magnitude}" } else { magnitude }
  }
}

// Whether a reader would take the text for exactly this value.
spec fn shows(text: [u8], value: Int) -> Bool {
  if value >= 0 { return is_number(text) and written_value(text) == value }
  text.starts_with("-") and is_number(text[1..]) and written_value(text[1..]) == -value
}

fn Quantity.unsigned_text(self) -> Text {
  claim is_number(result) and written_value(result) == max(@value(), -@value())

  spec bare = decimal(@digits.magnitude.value())
  digits = @digits.magnitude.decimal().pad_start(@places + 1, '0')
  proof zeros_add_nothing(@places + 1 - bare.char_count(), bare)
  point = digits.size - @places
  if @places == 0 { return digits }
  "{digits[..point]}.{digits[point..]}"
}

// Like `text`, but a quantity above zero begins with +.
pub fn Quantity.signed(self) -> Text {
  claim result == if @value() > 0 { "+" + @text() } else { @text() }

  if @is_negative() or @is_zero() { @text() } else { "+{self}" }
}
