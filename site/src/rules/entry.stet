// One square of the grid: the copies that were left at a shop, and those that came back unsold.

// Community papers print a few thousand at most, and the print run is shared a copy at a time.
pub const max_copies = 9_999

pub type Copies = Int where 0 <= it <= max_copies, "must be a whole number from 0 to 9,999"

// `returned` is none until the unsold copies have been collected. A shop that was left nothing has
// no entry, so it can't seem to have sold out.
pub data Entry { delivered: Copies, returned: Copies? = none }
  where delivered >= 1 and (returned else 0) <= delivered

// What a collected entry says about demand. After a sellout, `sold` is only the least that people
// wanted.
pub data Sale { sold: Copies, is_sellout: Bool }

// An entry that hasn't been collected says nothing at all.
pub fn Entry.sale(self) -> Sale? {
  claim (result is none) == (@returned is none)
  claim if result is some(sale) { @returned == @delivered - sale.sold }
  claim if result is some(sale) { sale.is_sellout == (@returned == 0) }

  returned = try @returned
  Sale { sold: @delivered - returned, is_sellout: returned == 0 }
}

pub fn Entry.is_sellout(self) -> Bool {
  claim result == (@returned == 0)

  @sale()?.is_sellout else false
}

test "only a collected entry with nothing back is a sellout" {
  expect Entry { delivered: 12, returned: 0 }.sale() == Sale { sold: 12, is_sellout: true }
  expect Entry { delivered: 12, returned: 5 }.sale() == Sale { sold: 7, is_sellout: false }
  expect Entry { delivered: 12, returned: 12 }.sale() == Sale { sold: 0, is_sellout: false }
  expect Entry { delivered: 12 }.sale() is none
  expect not Entry { delivered: 12 }.is_sellout()
}
