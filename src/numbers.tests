// Each number's name is its digits.
fn numbers(named: [Int], fraction: Fraction = :digits) -> Numbers {
  var made = Numbers {
    notation: Notation { decimal_separator: '.', group_separator: ',', fraction },
  }

  for number in named { made.names[number] = ["{number}"] }
  made
}

const western = [0, 1, 2, 3, 4, 5, 8, 10, 11, 18, 20, 40, 50, 100, 1000, 1_000_000]

fn edges(language: Numbers, written: Str) -> Text {
  Side.all.map(side => (language.names_at(written, side) else ["?"]).join("/")).join(" ")
}

test "a number is said by its scales" {
  language = numbers(western)
  expect edges(language, "25") == "20 5"
  expect edges(language, "110") == "100 10"
  expect edges(language, "800") == "8 100"
  expect edges(language, "11000") == "11 1000"
  expect edges(language, "18,200,000") == "18 1000"
  expect edges(language, "２５") == "20 5"
  expect edges(numbers([2, 5, 10, 100, 1000, 10_000, 100_000_000]), "250000") == "2 10000"
}

test "a number that the rules can't name is unknown" {
  language = numbers(western)
  expect edges(language, "47") == "40 ?"
  expect edges(language, "888,000,000") == "8 1000000"
  expect edges(language, each("1000000000", "9".repeat(40))) == "? ?"
  expect edges(numbers([2, 5, 10, 100, 1000, 10_000]), "250000") == "? ?"
  expect edges(numbers([1, 2]), "12") == "? ?"
}

test "a fraction is said as the language says" {
  expect edges(numbers(western, :digits), "1,000.50") == "1000 0"
  expect edges(numbers(western, :whole), "1,000.50") == "1000 50"
}

test "digits that aren't one number are unknown" {
  written = each("1.2.3", "1,00", "1000,000", "10:00", "3/4", "1'000", "1.000,5")
  expect edges(numbers(western), written) == "? ?"
  expect edges(Numbers { ..numbers(western), notation: none }, "1.5") == "? ?"
}

test "a code or a year has two readings" {
  expect edges(numbers(western), "010") == "10/0 10/0"
  years = Numbers { ..numbers(western), has_paired_years: true }
  expect edges(years, "1842") == "1000/18 2"
  expect edges(years, "1,842") == "1000 2"
}
