test "numbers are read with either decimal mark" {
  expect read_thousandths(each("1.5", "1,5", "1.50")) == 1_500
  expect read_thousandths(each("0,750", ".75")) == 750
  expect read_thousandths(each("1,250", "1,250.00", "1.250,00")) == 1_250_000
  expect read_thousandths(each("", ".", "-1", "2%", "1.2.3", "99999999999999999999")) is none
}

test "a price may have a sign, and has no fractions of a cent" {
  expect read_price(each("8.50", "$8.5", " £8.50", "8,50 €")) == 8.50
  expect read_price(each("$", "-$8.50", "8.505", "free")) is none
}

expect read_whole("2.00") == 2
expect read_whole("2.5") is none
