import test_tabs { BrowserTab }
import ../fixture { paid, paid_paper }
import ../helpers { choose_volunteer, open_paper }
import ../rules/ledger { Shop }

with test_tabs

fn download(tab: BrowserTab) -> List<Text> {
  tab.click("Download for a spreadsheet")
  file = tab.downloads().last() else panic("nothing was downloaded")
  file.text().lines().map(line => "{line}")
}

test "the spreadsheet has the screen's sums, for its months and its shops" {
  tab = open_paper("/accounts?from=2027-01&to=2027-01", paid_paper())
  expect download(tab) == [
    "Shop,Village,Volunteer,Brought forward,Charged,Paid,Written off,Carried forward,Still out,Oldest not cleared",
    "Y Becws,Trefelin,Mair,12.40,8.50,0.00,0.00,20.90,0,2026-12",
    "Siop y Cei,Abergwylan,Huw,31.20,0.00,20.00,0.00,11.20,25,2026-12",
    "Y Neuadd,Bwlch Du,Mair,5.20,1.70,0.00,1.60,5.30,0,2026-12",
    "Total,,,48.80,10.20,20.00,1.60,37.40,25,",
  ]
  expect tab.downloads()[0].name == "Y Gloch accounts from 2027-01 to 2027-01.csv"
  expect tab.downloads()[0].body.starts_with("\u{feff}")
  choose_volunteer(tab, "Mair")
  expect download(tab)[3..] == ["Total,,,17.60,10.20,0.00,1.60,26.20,0,"]
  tab.visit("/accounts?from=2026-12&to=2026-12")
  expect download(tab)[4] == "Total,,,25.60,49.20,26.00,0.00,48.80,25,"
}

test "a credit is a plain negative number, and a name can't run as a formula" {
  var paper = paid_paper()
  paper.ledger.add_payment(paid(paper.ledger.add_shop(Shop { name: "=1+1" }), 1_000.05))
  line = download(open_paper("/accounts", paper))[4]
  expect line.replace(`"`, "") == "'=1+1,,,0.00,0.00,1000.05,0.00,-1000.05,0,"
}
