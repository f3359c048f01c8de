import ../words

test "a sum is read as people write it" {
  typed = ["10", "£12.40", "10.5", " £ 3 ", ".85", "7.", "£9,999.99", "0"]
  expect typed.map(text => read_pounds(text)?.units) == [1000, 1240, 1050, 300, 85, 700, 999_999, 0]
}

test "anything else is refused, and never rounded" {
  typed = each(
    "",
    "£",
    ".",
    "-3",
    "+3",
    "£-3",
    "12.505",
    "1.000",
    "1o",
    "1e2",
    "12,50",
    ",500",
    "0,500",
    "1.2.3",
    "1.,5",
    "1 000",
    "85p",
    "££1",
    "99999999999999999999",
  )
  expect read_pounds(typed) is none
}

test "any sum that the page shows can be typed back" (pence: u32) {
  sum = Pounds.units(pence)
  expect read_pounds(words.money(sum)) == sum and read_pounds("{sum}") == sum
}
