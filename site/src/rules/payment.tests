import json
import ../fixture { month, paid, priced_paper, small_paper, written_off }
import ./entry { Entry }
import ./ledger { Ledger }

fn pence_owed(ledger: Ledger) -> List<Int> { [1, 2, 3].map(id => ledger.balance(id).units) }

test "a payment comes off its own shop's debt, and can leave a credit" {
  var ledger = priced_paper().ledger
  expect pence_owed(ledger) == [3090, 4720, 690]
  id = ledger.add_payment(paid(3, 10))
  expect pence_owed(ledger) == [3090, 4720, -310]
  ledger.change_payment(id, paid(3, 10), paid(1, 12))
  expect pence_owed(ledger) == [1890, 4720, 690]
  expect ledger.change_payment(id, paid(3, 10), paid(1, 11)) fails :changed_meanwhile
  ledger.remove_payment(id)
  expect pence_owed(ledger) == [3090, 4720, 690]
}

test "a write-off can clear a debt, whatever its date, but can't leave a credit" {
  var ledger = priced_paper().ledger
  expect ledger.add_payment(written_off(3, 6.91)) fails :more_than_owed
  id = ledger.add_payment(written_off(3, 5, "1999-01-01"))
  seen = copy ledger.payments[id]
  expect ledger.change_payment(id, seen, written_off(3, 6.91)) fails :more_than_owed
  ledger.change_payment(id, seen, written_off(3, 6.90))
  expect pence_owed(ledger) == [3090, 4720, 0]
}

test "a correction can't become a write-off that leaves a credit" {
  var ledger = priced_paper().ledger
  (payment, write_off) = (ledger.add_payment(paid(1, 31)), ledger.add_payment(written_off(2, 7)))
  expect ledger.change_payment(payment, paid(1, 31), written_off(1, 31)) fails :more_than_owed
  expect ledger.change_payment(
    write_off,
    written_off(2, 7),
    written_off(3, 7),
  ) fails :more_than_owed
}

test "once a shop is in credit, its write-off can be redated or cut, but not raised" {
  var ledger = priced_paper().ledger
  id = ledger.add_payment(written_off(3, 5))
  ledger.add_payment(paid(3, 10))
  expect ledger.change_payment(id, written_off(3, 5), written_off(3, 5.01)) fails :more_than_owed
  ledger.change_payment(id, written_off(3, 5), written_off(3, 5, "2027-01-02"))
  ledger.change_payment(id, written_off(3, 5, "2027-01-02"), written_off(3, 4))
  expect pence_owed(ledger)[2] == -710
}

test "a shop that has been charged or has paid can't be removed, even if it owes nothing" {
  var priced = priced_paper().ledger, unpriced = small_paper().ledger
  expect priced.remove_shop(1) fails :has_account
  priced.add_payment(paid(1, 30.90))
  expect priced.remove_shop(1) fails :has_account
  unpriced.add_payment(paid(1, 1))
  expect unpriced.remove_shop(1) fails :has_account
}

test "a shop whose priced copies all came back or are still out can be removed" {
  var ledger = priced_paper().ledger
  ledger.set_entry(2, month(2026, 11), none)
  ledger.set_entry(2, month(2026, 12), Entry { delivered: 30, returned: 30 })
  ledger.remove_shop(2)
  expect ledger.shops.keys() == [1, 3]
}

test "a saved payment that breaks a rule isn't read" {
  var ledger = priced_paper().ledger
  ledger.add_payment(paid(1, 10))
  ledger.add_payment(paid(2, 5))
  saved = json.encode(ledger)
  expect json.try_decode<Ledger>(saved) == ledger
  (sound, damaged) = each(
    (`"shop":1`, `"shop":9`),
    (`"amount":10.00`, `"amount":0`),
    (`"amount":10.00`, `"amount":10.005`),
    (`"amount":10.00`, `"amount":10000`),
    ("2027-01-08", "2027-02-30"),
    (`"next_id":6`, `"next_id":5`),
    (`[5,{"kind"`, `[4,{"kind"`),
  )
  expect saved.contains(sound) and json.try_decode<Ledger>(saved.replace(sound, damaged)) is none
}
