// Sums of money, and how they're read from what the treasurer types.
import unicode
import ./commas { without_commas }

pub type Pounds = Decimal(2)
pub type Price = Pounds where 0 <= it <= 100, "must be from £0 to £100"
pub type Amount = Pounds where 0.01 <= it <= 9_999.99, "must be from £0.01 to £9,999.99"

// Reads a sum such as 10, 10.5 or £1,012.40. It never rounds.
pub fn read_pounds(typed: Str) -> Pounds? {
  trimmed = unicode.trim(typed)
  (grouped, fraction) = (trimmed.strip_prefix("£") else trimmed).trim().cut('.')
  (whole, pence) = (try without_commas(grouped), fraction else "")
  if pence.size > 2 or not (whole + pence).bytes.all(byte => byte.is_digit()) { return none }
  Pounds.read("{whole}.{pence}")
}
