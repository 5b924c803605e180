test with_currency_last {
  "$5"       => "5$"
  "$ -5.000" => "-5.000$"
  "5 $"      => "5 $"
  "$5-10-20" => "5-10$-20"
  "5$-10"    => "5-10$"
  "$ x"      => "$ x"
}

test "a sign between two numbers is the first's, unless it touches the second" {
  expect with_currency_last("5 $ 6") == "5 $ 6"
  expect with_currency_last("5 $6") == "5 6$"
  expect with_currency_last("5 “$ 6”") == "5 “6$”"
  expect with_currency_last("$5 $ 6") == "5$ 6$"
}

expect read_number("$5-10", takes_range: false, unicode.is_digit)?.rest == "-10"
expect read_number("5$-10", takes_range: false, unicode.is_digit)?.rest == "$-10"
