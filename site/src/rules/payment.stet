// What's taken off a shop's debt: money that it has paid, or a sum that has been written off.
import time { Date, YearMonth }
import ./issue { ShopId }
import ./money { Amount, Pounds }

pub type PaymentId = Int

pub table Kind | title: Str  | welsh: Str {
  paid         | "Payment"   | "Taliad"
  written_off  | "Write-off" | "Dileu dyled"
}

pub data Payment { kind: Kind, shop: ShopId, date: Date, amount: Amount, note: Text = "" }

pub fn Payment.month(self) -> YearMonth { @date.year_month() }

// What it takes off this shop's debt.
pub fn Payment.share_of(self, id: ShopId) -> Pounds {
  if @shop == id { @amount } else { 0 }
}

// A write-off that's no greater than it was can still be corrected once its shop is in credit.
pub fn Payment.writes_off_more_than(self, was: Payment) -> Bool {
  @kind == :written_off and (was.kind != :written_off or was.shop != @shop or was.amount < @amount)
}
