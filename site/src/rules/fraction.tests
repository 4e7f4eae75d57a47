fn over(numerator: Int, denominator: Int) -> Fraction { Fraction { numerator, denominator } }

test "a fraction is written as a mixed number in lowest terms" {
  expect over(63, 25).text() == "2 13/25"
  expect over(45, 25).text() == "1 4/5"
  expect over(10, 25).text() == "2/5"
  expect over(50, 25).text() == "2"
  expect over(0, 25).text() == "0"
}

test "a gain or a loss has its sign, and nothing has none" {
  expect over(30, 25).signed_text() == "+1 1/5"
  expect over(-30, 25).signed_text() == "−1 1/5"
  expect over(-5, 25).signed_text() == "−1/5"
  expect over(-25, 25).signed_text() == "−1"
  expect over(0, 25).signed_text() == "0"
}
