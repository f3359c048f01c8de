// The shops and the issues, which are the rows and the columns of the grid, and what's been paid.
import fields
import json { Json }
import time { YearMonth }
import unicode
import ./entry { Copies, Entry }
import ./issue { Edition, Issue, ShopId }
import ./money { Pounds }
import ./payment { Payment, PaymentId }

// `minimum` is what the shop has been promised of every issue. One that isn't open keeps its
// history, and gets no more copies.
pub data Shop {
  name: Text,
  village: Text = "",
  volunteer: Text = "",
  minimum: Copies = 0,
  has_visitors: Bool = false,
  is_open: Bool = true,
}

pub Shop is fields.Fields

pub fn Shop.title(self) -> Text {
  if @village.is_empty() { @name } else { "{@name}, {@village}" }
}

// Capitals and outer spaces don't count.
pub fn is_same_name(a: Str, b: Str) -> Bool { unicode.name_key(a) == unicode.name_key(b) }

pub type Refusal =
  | month_taken
  | no_such_issue
  | no_such_shop
  | changed_meanwhile
  | out_of_ids
  | more_than_owed
  | has_account

// Adding shops and payments would never get this far, so only damage does.
const last_id = 1 << 53

pub type Ledger {
  pub readonly shops: Map<ShopId, Shop> = Map(),
  pub readonly issues: Map<YearMonth, Issue> = Map(),
  pub readonly payments: Map<PaymentId, Payment> = Map(),
  next_id: Int = 1,
}
  // An id is never used twice, so a new shop can't inherit another's sales.
  claim every id, _ in @shops { id < @next_id }
  claim every month, issue in @issues { issue.edition.month == month }
  claim every _, issue in @issues {
    every id, _ in issue.entries { @shops.has(id) }
  }
  claim every id, payment in @payments { id < @next_id and @shops.has(payment.shop) }

  // Nothing else that's done to a ledger touches a payment or a write-off.
  claim every method except [add_payment, change_payment, remove_payment] {
    identical(@payments, old @payments)
  }

pub Ledger is Json

pub fn Ledger.new() -> Ledger { Ledger {} }

pub fn Ledger.entry(self, id: ShopId, month: YearMonth) -> Entry? {
  (try @issues.get(month)).entries.get(id)
}

pub spec fn Ledger.edition(self, month: YearMonth) -> Edition? { @issues.get(month)?.edition }

pub fn Ledger.open_shops(self) -> List<ShopId> {
  claim every id in result { @shops.get(id)?.is_open == true }
  claim every id, shop in @shops {
    if shop.is_open { result.has(id) }
  }

  claim every later in 0..result.size {
    every earlier in 0..later { result[earlier] != result[later] }
  }

  @shops.keys().filter(id => @shops[id].is_open)
}

// The months that have an issue, oldest first.
pub fn Ledger.months(self) -> List<YearMonth> {
  claim every month in result { @issues.has(month) }
  claim every month, _ in @issues { result.has(month) }
  claim every later in 0..result.size {
    every earlier in 0..later { result[earlier] < result[later] }
  }

  @issues.keys().sorted()
}

pub fn Ledger.latest_month(self) -> YearMonth? {
  claim (result is none) == @issues.is_empty()
  claim if result is some(latest) {
    @issues.has(latest) and every month, _ in @issues { month <= latest }
  }

  @months().last()
}

// It's the latest by its month, whichever was typed in last.
pub fn Ledger.latest_issue(self) -> Issue? {
  claim result?.month() == @latest_month()
  claim if result is some(issue) { @issues.get(issue.month()) == issue }

  @issues.get(try @latest_month())
}

// It's false of a damaged ledger. One that's already in the browser still has to open, so the type
// allows it.
pub fn Ledger.has_sound_ids(self) -> Bool { @next_id <= last_id + 1 }

pub fn Ledger.add_shop(edit self, take shop: Shop) -> ignorable ShopId {
  claim succeeds == (old @next_id <= last_id)
  claim if fails { identical(self, old self) } else { @has_sound_ids() }
  claim if succeeds {
    not (old @shops).has(result) and @shops.get(result) == old shop
  }

  claim if succeeds {
    every other: ShopId {
      other == result or @shops.get(other) == (old @shops).get(other)
    }
  }

  claim identical(@issues, old @issues)
  claim never panics

  if @next_id > last_id { fail Refusal.out_of_ids }
  @shops[@next_id] = shop
  @next_id += 1
  @next_id - 1
}

// `seen` is the shop as it was when the change was begun. Nobody else's change is written over.
pub fn Ledger.change_shop(edit self, id: ShopId, seen: Shop, take shop: Shop) {
  claim succeeds == ((old @shops).get(id) == seen)
  claim if fails { identical(self, old self) } else { @shops.get(id) == old shop }
  claim every other: ShopId { other == id or @shops.get(other) == (old @shops).get(other) }
  claim identical(@issues, old @issues)

  if @shops.get(id) != seen { fail Refusal.changed_meanwhile }
  @shops[id] = shop
}

// Gives this spelling to all the shops of the volunteer that it names.
pub fn Ledger.respell_volunteer(edit self, spelling: Str) {
  claim every id: ShopId { @shops.has(id) == (old @shops).has(id) }
  claim every id, shop in old @shops {
    is_theirs = is_same_name(shop.volunteer, spelling)
    @shops.get(id) == if is_theirs { Shop { ..shop, volunteer: spelling } } else { shop }
  }

  claim identical(@issues, old @issues)

  for _, edit shop in @shops {
    if is_same_name(shop.volunteer, spelling) { shop.volunteer = spelling }
  }
}

// The shop has been charged something, or has a payment or a write-off.
pub fn Ledger.has_account(self, id: ShopId) -> Bool {
  @issues.any((_, issue) => issue.charge(id) > 0) or @payments.any((_, it) => it.shop == id)
}

// The shop's counts go with it, and nobody else's do.
pub fn Ledger.remove_shop(edit self, id: ShopId) {
  spec is_charged = any _, issue in old @issues { issue.charge(id) != 0 }
  claim fails == (is_charged or any _, payment in old @payments { payment.shop == id })
  claim if fails { identical(self, old self) } else { not @shops.has(id) }
  claim every other: ShopId { other == id or @shops.get(other) == (old @shops).get(other) }
  claim every month: YearMonth { @edition(month) == old @edition(month) }
  claim every other: ShopId {
    every month: YearMonth {
      other == id or @entry(other, month) == old @entry(other, month)
    }
  }

  if @has_account(id) { fail Refusal.has_account }
  for _, edit issue in @issues { issue.entries.swap_remove(id) }
  @shops.retain((other, _) => other != id)
}

// An issue is never replaced by another of the same month.
pub fn Ledger.add_issue(edit self, take issue: Issue) {
  spec has_known_shops = every id, _ in (old issue).entries { (old @shops).has(id) }
  claim succeeds == (has_known_shops and not (old @issues).has(issue.month()))
  claim if fails { identical(self, old self) } else { @issues.get(issue.month()) == issue }
  claim every month, other in old @issues { @issues.get(month) == other }
  claim every month, _ in @issues { month == issue.month() or (old @issues).has(month) }
  claim identical(@shops, old @shops)

  if @issues.has(issue.month()) { fail Refusal.month_taken }
  if issue.entries.any((id, _) => not @shops.has(id)) { fail Refusal.no_such_shop }
  @issues[issue.month()] = issue
}

// The issue keeps its counts, even if it moves to another month. `seen` is as for `change_shop`.
pub fn Ledger.change_edition(edit self, seen: Edition, take edition: Edition) {
  spec from = seen.month
  spec to = (old edition).month
  claim succeeds == (old @edition(from) == seen and (to == from or not (old @issues).has(to)))
  claim if fails { identical(self, old self) }
  claim if succeeds {
    @issues.get(to) == Issue { edition: old edition, entries: (old @issues)[from].entries }
      and (to == from or not @issues.has(from))
  }

  claim every other: YearMonth {
    other == from or other == to or @issues.get(other) == (old @issues).get(other)
  }

  claim identical(@shops, old @shops)

  if @issues.get(seen.month)?.edition != seen { fail Refusal.changed_meanwhile }
  if edition.month != seen.month and @issues.has(edition.month) { fail Refusal.month_taken }
  issue = @issues.swap_remove(seen.month) else panic("it has just been compared")
  @issues[edition.month] = Issue { ..issue, edition }
}

pub fn Ledger.remove_issue(edit self, month: YearMonth) {
  claim not @issues.has(month)
  claim every other: YearMonth {
    other == month or @issues.get(other) == (old @issues).get(other)
  }

  claim identical(@shops, old @shops)

  @issues.swap_remove(month)
}

// Fills one square of the grid, or empties it.
pub fn Ledger.set_entry(edit self, id: ShopId, month: YearMonth, entry: Entry?) {
  claim succeeds == ((old @shops).has(id) and (old @issues).has(month))
  claim if fails { identical(self, old self) } else { @entry(id, month) == entry }
  claim every other_id: ShopId {
    every other_month: YearMonth {
      (other_id == id and other_month == month)
        or @entry(other_id, other_month) == old @entry(other_id, other_month)
    }
  }

  claim every other: YearMonth { @edition(other) == old @edition(other) }
  claim identical(@shops, old @shops)

  if not @shops.has(id) { fail Refusal.no_such_shop }
  edit issue = @issues.get(month) else fail Refusal.no_such_issue
  if entry is some(counts) { issue.entries[id] = counts } else { issue.entries.swap_remove(id) }
}

// What a shop owes now. It's below 0 if the shop is in credit.
pub fn Ledger.balance(self, id: ShopId) -> Pounds {
  @months().sum(month => @issues[month].charge(id))
    - @payments_of(id).sum(payment => payment.amount)
}

// A shop's payments and write-offs, in the order they were added.
pub fn Ledger.payments_of(self, id: ShopId) -> List<Payment> {
  @payments.values().filter(payment => payment.shop == id)
}

pub fn Ledger.add_payment(edit self, take payment: Payment) -> ignorable PaymentId {
  spec new = old payment
  spec is_too_much = new.kind == :written_off and new.amount > old @balance(new.shop)
  claim succeeds == ((old @shops).has(new.shop) and not is_too_much and old @next_id <= last_id)
  claim if fails { identical(self, old self) } else { @payments.get(result) == new }
  claim if succeeds {
    not (old @payments).has(result) and every other: PaymentId {
      other == result or @payments.get(other) == (old @payments).get(other)
    }
  }

  // It's counted once, for its own shop.
  claim if succeeds {
    every id: ShopId {
      @balance(id) == old @balance(id) - if id == new.shop { new.amount } else { 0 }
    }
  }

  claim identical(@shops, old @shops) and identical(@issues, old @issues)

  if not @shops.has(payment.shop) { fail Refusal.no_such_shop }
  if payment.kind == :written_off and payment.amount > @balance(payment.shop) {
    fail Refusal.more_than_owed
  }

  if @next_id > last_id { fail Refusal.out_of_ids }
  @payments[@next_id] = payment
  @next_id += 1
  @next_id - 1
}

// It keeps its id, and so its place among others of its date. `seen` is as for `change_shop`.
pub fn Ledger.change_payment(edit self, id: PaymentId, seen: Payment, take payment: Payment) {
  spec new = old payment
  spec leaves = old @balance(new.shop) + seen.share_of(new.shop) - new.amount
  claim succeeds
    == ((old @payments).get(id) == seen
      and (old @shops).has(new.shop)
      and not (new.writes_off_more_than(seen) and leaves < 0))
  claim if fails { identical(self, old self) } else { @payments.get(id) == new }
  claim every other: PaymentId {
    other == id or @payments.get(other) == (old @payments).get(other)
  }

  // No write-off puts a shop in credit, or further into it.
  claim if succeeds and new.kind == :written_off {
    @balance(new.shop) >= 0
      or (seen.kind == :written_off and @balance(new.shop) >= old @balance(new.shop))
  }

  claim identical(@shops, old @shops) and identical(@issues, old @issues)

  if @payments.get(id) != seen { fail Refusal.changed_meanwhile }
  if not @shops.has(payment.shop) { fail Refusal.no_such_shop }
  owed = @balance(payment.shop) + seen.share_of(payment.shop)
  if payment.writes_off_more_than(seen) and payment.amount > owed { fail Refusal.more_than_owed }
  @payments[id] = payment
}

pub fn Ledger.remove_payment(edit self, id: PaymentId) {
  claim not @payments.has(id)
  claim every other: PaymentId {
    other == id or @payments.get(other) == (old @payments).get(other)
  }

  claim identical(@shops, old @shops) and identical(@issues, old @issues)

  @payments.retain((other, _) => other != id)
}
