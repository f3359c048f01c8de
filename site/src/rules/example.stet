// An invented paper for a first visit. Its sales are drawn at random from each shop's true demand,
// so the tests can ask whether the estimates find that demand again.
import random { Rng }
import time { Month, YearMonth }
import ./entry { Copies, Entry }
import ./issue { Edition, Issue }
import ./ledger { Ledger, Shop }
import ./money { Amount, Pounds }
import ./outlook { Prices }
import ./paper { Paper, month_after }
import ./payment { Payment }

const issue_count = 18
const summer: List<Month> = [7, 8]
const special_lift = 1.3

// `habit` is the bundle that the shop has always been left, and `demand` is what it could sell.
data Model { shop: Shop, habit: Copies, demand: F64, summer_lift: F64 }

fn model(
  name: Str,
  village: Str,
  volunteer: Str,
  habit: Copies,
  demand: F64,
  minimum: Copies = 0,
  summer_lift: F64 = 1.0,
) -> Model {
  shop = Shop { name, village, volunteer, minimum, has_visitors: summer_lift > 1.0 }
  Model { shop, habit, demand, summer_lift }
}

const models: List<Model> = [
  model("Siop y Cei", "Abergwylan", "Dilys", 40, 36.0, summer_lift: 1.7),
  model("Y Post", "Abergwylan", "Dilys", 30, 21.0, minimum: 10),
  model("Caffi'r Traeth", "Porth Eithin", "Dilys", 15, 8.0, summer_lift: 2.6),
  model("Siop Glan Môr", "Porth Eithin", "Dilys", 25, 19.0, summer_lift: 1.6),
  model("Maes Carafannau", "Morfa Gwyn", "Dilys", 10, 3.0, summer_lift: 3.0),
  model("Stôr y Morfa", "Morfa Gwyn", "Dilys", 20, 15.0),
  model("Siop Lyfrau'r Sgwâr", "Trefelin", "Gwilym", 60, 66.0, minimum: 30),
  model("Y Becws", "Trefelin", "Gwilym", 25, 29.0),
  model("Siop Bapurau Huws", "Trefelin", "Gwilym", 70, 52.0, minimum: 25),
  model("Garej y Groes", "Trefelin", "Gwilym", 40, 31.0, summer_lift: 1.3),
  model("Y Cigydd", "Pontarwen", "Gwilym", 20, 14.0),
  model("Siop y Bont", "Pontarwen", "Gwilym", 30, 27.0),
  model("Siop Gymunedol", "Llanfair Uchaf", "Mair", 25, 23.0, minimum: 15),
  model("Tafarn y Llew", "Llanfair Uchaf", "Mair", 15, 6.0, minimum: 10),
  model("Siop Isaf", "Bryncelyn", "Mair", 20, 15.0),
  model("Y Fferyllfa", "Bryncelyn", "Mair", 20, 11.0),
  model("Siop y Ffermwyr", "Rhydygro", "Mair", 20, 24.0),
  model("Y Post", "Rhydygro", "Mair", 20, 13.0, minimum: 10),
  model("Caffi'r Chwarel", "Cwm Derwen", "Huw", 15, 9.0, summer_lift: 1.9),
  model("Siop Elen", "Cwm Derwen", "Huw", 25, 20.0),
  model("Garej Pen-y-bwlch", "Bwlch Du", "Huw", 30, 19.0),
  model("Y Neuadd", "Bwlch Du", "Huw", 10, 3.0, minimum: 8),
  model("Siop y Llan", "Llanddwyfor", "Huw", 30, 26.0, minimum: 12),
  model("Salon Siân", "Llanddwyfor", "Huw", 10, 11.0),
  model("Siop y Castell", "Caerwennol", "Nia", 30, 22.0, summer_lift: 1.6),
  model("Yr Archfarchnad", "Caerwennol", "Nia", 50, 44.0, minimum: 20),
  model("Y Ganolfan Arddio", "Dolfedw", "Nia", 20, 11.0),
  model("Siop Tŷ Capel", "Dolfedw", "Nia", 15, 12.0),
  model("Y Post", "Penrhos Fach", "Nia", 20, 16.0, minimum: 10),
  model("Tafarn y Fuwch Goch", "Penrhos Fach", "Nia", 15, 8.0),
]

// The paper as it stands in `latest`, when two volunteers have yet to collect that month's returns.
pub fn example_paper(latest: YearMonth) -> Paper {
  var ledger = Ledger(), rng = random.new(1973)
  ids = models.map(it => ledger.add_shop(it.shop)) catch _ { panic("the ledger is new") }
  first = latest.plus_months(1 - issue_count) else latest
  for month in first.through(latest) {
    var issue = Issue { edition: Edition { ..edition_in(month), price: Prices {}.takings } }
    for i, it in models {
      is_still_out = month == latest and it.shop.volunteer is "Mair" | "Huw"
      issue.entries[ids[i]] = it.entry(issue.edition, is_still_out, edit rng)
    }

    ledger.add_issue(issue) catch _ { panic("the example has each month once") }
    if month.months_until(latest) % 3 == 1 {
      settle_up(edit ledger, month) catch _ { panic("no more is written off than is owed") }
    }
  }

  draft = edition_in(month_after(latest))
  Paper { name: "Cloch y Glannau", ledger, draft, run: 800, summer, is_example: true }
}

// The shops settle up every third month. One pays in round sums, one is always behind, and one is
// let off its odd pence.
fn settle_up(edit ledger: Ledger, month: YearMonth) {
  for shop in ledger.shops.keys() {
    owed = ledger.balance(shop).units
    name = copy ledger.shops[shop].name
    pence = match name {
      "Y Neuadd" => owed.ceil_div(2_000) * 2_000
      "Garej y Groes" => owed / 2
      "Tafarn y Llew" => owed / 100 * 100
      else => owed
    }

    amount = Amount.of(Pounds.units(pence)) else continue
    payment = Payment { kind: :paid, shop, date: month.last_day(), amount }
    ledger.add_payment(payment)
    if name == "Tafarn y Llew" and Amount.of(Pounds.units(owed - pence)) is some(odd) {
      ledger.add_payment(Payment { ..payment, kind: :written_off, amount: odd, note: "Odd pence" })
    }
  }
}

fn edition_in(month: YearMonth) -> Edition {
  note = match month.month {
    3 => "Eisteddfod"
    12 => "Nadolig"
    else => ""
  }

  Edition { month, is_special: not note.is_empty(), note, subscriptions: 110, reserved: 15 }
}

fn Model.true_demand(self, edition: Edition) -> F64 {
  season = if summer.has(edition.month.month) { @summer_lift } else { 1.0 }
  @demand * season * if edition.is_special { special_lift } else { 1.0 }
}

// Now and then, nobody ever goes back for the unsold copies.
fn Model.entry(self, edition: Edition, is_still_out: Bool, edit rng: Rng) -> Entry {
  has_visitors = @shop.has_visitors and summer.has(edition.month.month)
  delivered = @habit + if has_visitors or edition.is_special { 5 } else { 0 }
  buyers = draw_buyers(@true_demand(edition), edit rng)
  if is_still_out or rng.chance(0.015) { return Entry { delivered } }
  Entry { delivered, returned: max(0, delivered - buyers) }
}

// Counts the people who come in one month, at random intervals.
fn draw_buyers(mean: F64, edit rng: Rng) -> Int {
  var buyers = 0, elapsed = 0.0
  loop {
    elapsed -= (1.0 - rng.float()).ln() / mean
    if elapsed > 1.0 { return buyers }
    buyers += 1
  }
}
