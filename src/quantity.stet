// Exact decimal quantities of any size. Each level of a parts list can add decimal places, as in
// 0.25 of a sheet that takes 0.125 l of paint, so no fixed number of places would do.
import big { Integer, Nat }
import system

// The number `digits / 10^places`. Its fraction never ends in 0, so `==` compares values.
pub type Quantity { digits: Integer, pub readonly places: Size }

// Returns `units / 10^places`.
pub fn Quantity.of_units(units: Integer, places: Size) -> Quantity {
  var shortest = Quantity { digits: units, places }
  while shortest.places > 0 {
    division = shortest.digits.div_rem_truncated(Integer.from_int(10)) else panic("10 isn't 0")
    if not division.remainder.is_zero() { break }
    shortest = Quantity { digits: division.quotient, places: shortest.places - 1 }
  }

  shortest
}

pub fn Quantity.whole(count: Int) -> Quantity {
  Quantity { digits: Integer.from_int(count), places: 0 }
}

// Reads digits with an optional decimal point. A sign, an exponent or a comma isn't accepted.
pub fn Quantity.parse(text: Str) -> Quantity? {
  (whole, after_point) = text.cut('.')
  fraction = after_point else ""
  digits = try Nat.parse_decimal("{whole}{fraction}", system.no_limit)
  Quantity.of_units(digits.to_integer(), fraction.size)
}

// Returns the quantity as a whole number of units of `10^-places`.
pub fn Quantity.in_units(self, places: Size) -> Integer {
  require places >= @places

  if places == @places { return @digits }
  @digits.mul(Integer.from_int(10).pow(places - @places))
}

pub fn Quantity.plus(self, other: Quantity) -> Quantity {
  places = max(@places, other.places)
  Quantity.of_units(@in_units(places).add(other.in_units(places)), places)
}

pub fn Quantity.minus(self, other: Quantity) -> Quantity {
  places = max(@places, other.places)
  Quantity.of_units(@in_units(places).sub(other.in_units(places)), places)
}

pub fn Quantity.times(self, other: Quantity) -> Quantity {
  Quantity.of_units(@digits.mul(other.digits), @places + other.places)
}

pub fn Quantity.abs(self) -> Quantity { Quantity { digits: @digits.abs(), places: @places } }

pub fn Quantity.is_zero(self) -> Bool { @digits.is_zero() }

pub fn Quantity.is_negative(self) -> Bool { @digits.negative }

pub Quantity is Shown {
  fn text(self) -> Text {
    sign = if @is_negative() { "-" } else { "" }
    digits = @digits.magnitude.decimal().pad_start(@places + 1, '0')
    point = digits.size - @places
    if @places == 0 { "{sign}{digits}" } else { "{sign}{digits[..point]}.{digits[point..]}" }
  }
}

// Like `text`, but a quantity above zero begins with +.
pub fn Quantity.signed(self) -> Text {
  if @is_negative() or @is_zero() { @text() } else { "+{self}" }
}
