// Lemmas for the claims in quantity.stet.
part of quantity

proof fn unit_scales(coarse: Size, fine: Size) {
  require coarse <= fine
  claim unit(coarse) == big.power(10, fine - coarse) * unit(fine)
}

proof fn unit_products(a: Size, b: Size) {
  require a + b <= Size.largest()
  claim unit(a + b) * unit(0) == unit(a) * unit(b)

  unit_scales(0, a)
  unit_scales(b, a + b)
}

// Of two shortest forms, the one with more places has a digit where the other has none.
proof fn differ(coarse: Quantity, fine: Quantity) {
  require coarse.places < fine.places
  claim coarse.value() != fine.value()

  unit_scales(coarse.places, fine.places - 1)
  unit_scales(fine.places - 1, fine.places)
  tenths = coarse.digits.value() * big.power(10, fine.places - 1 - coarse.places)
  prove fine.digits.value() != 10 * tenths
}

proof fn zeros_add_nothing(count: Int, digits: [u8]) {
  claim value_of_digits(repeated_byte('0', count) + digits, 10) == value_of_digits(digits, 10)
  decreases max(count, 0) + digits.size

  if digits.size > 0 {
    zeros_add_nothing(count, digits[..digits.size - 1])
  } else if count > 0 {
    zeros_add_nothing(count - 1, digits)
  }
}
