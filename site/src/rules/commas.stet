// A comma in a number only parts its thousands, so 12,50 is never taken for 1,250.
pub fn without_commas(number: Str) -> Text? {
  plain = number.replace(",", "")
  if plain != number and number != (try plain.to_int()).with_commas() { return none }
  plain
}

expect ["1,250", "1250", ""].map(without_commas) == ["1250", "1250", ""]
expect ["12,50", ",500", "0,500", "1,x"].all(number => without_commas(number) is none)
