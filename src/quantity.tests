fn number(text: Str) -> Quantity { Quantity.parse(text) else panic("not a quantity") }

test "a quantity prints in its shortest form" {
  expect number("007").text() == "7"
  expect number("100").text() == "100"
  expect number("2.50").text() == "2.5"
  expect number(".05").text() == "0.05"
  expect number("0.000").signed() == "0"
  expect number("3.").signed() == "+3"
  expect number("0.1").minus(number("0.35")).signed() == "-0.25"
}

test "only digits and one point are a quantity" {
  expect Quantity.parse(each("", ".", "-1", "+1", "1e3", "1,000", "1.2.3", "1 m", "two")) is none
}

test "nothing is rounded, however large or small" {
  expect number("0.1").plus(number("0.2")) == number("0.3")
  expect number("0.000000000001").times(number("0.000000000003")).text()
    == "0.000000000000000000000003"
  expect number("99999999999999999999").times(number("99999999999999999999")).text()
    == "9999999999999999999800000000000000000001"
}

test "arithmetic agrees with whole thousandths" (a: u16, b: u16) {
  x = number("{a / 1000}.{Int(a % 1000).zero_pad(3)}")
  y = number("{b / 10}.{b % 10}")
  expect x.plus(y).in_units(3).to_int() == Int(a) + Int(b) * 100
  expect x.minus(y).in_units(3).to_int() == Int(a) - Int(b) * 100
  expect x.times(y).in_units(4).to_int() == Int(a) * Int(b)
  expect number(x.text()) == x
}

test "equal values are equal, however they were reached" {
  expect number("0.25").times(number("4")) == Quantity.whole(1)
  expect number("0.5").minus(number("0.50")) == Quantity.whole(0)
  expect number("1.5").minus(number("4")).abs() == number("2.50")
  expect number("10") != number("1") and number("0.1") != number("1")
}
