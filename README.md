# Community Paper Delivery Grid

A page for the treasurer of a *papur bro*, a Welsh-language community monthly. It keeps the copies that were left at each shop and those that came back, estimates the demand that sellouts hid, divides the next print run, and keeps each shop's account. It has no server, and keeps its records in the browser.

It's written in Stet, whose pages are experimental. It has only been tried in Chromium.

## Using it

A first visit shows an invented paper with thirty shops. Try that, and then choose **Start your own**.

1. **Grid.** Type each shop's copies left and back, or paste them from a spreadsheet. The arrows, Enter and Tab keep a count and move on. Type 0 for a sellout, and leave the cell blank if nobody has collected.
2. **Next issue.** Give the print run, the subscriptions and the reserved copies. The page shows each bundle, and says whether a longer run would pay. To set a shop's bundle by hand, type it under **Your figure**.
3. **Record and make labels** puts those bundles in the grid. Print their labels, on A4 sheets of 14, and a sheet for each volunteer's round.
4. **Accounts** shows who owes what, for any range of months and any volunteers. Type the money that comes back there: part of a shop's name, Enter, the amount, Enter, and on to the next. Its tabs correct or remove a payment, and print statements.

**Shops** has each shop's promise and history. **Settings** has the prices, the summer months, backups and how the estimate works. The last 100 changes can be undone, until the page is reloaded or another tab saves.

The browser asks before you leave with typing that isn't saved. If it won't store a change, a warning stays up, with a backup to download. Records that can't be read can be downloaded from Settings, even after they've been replaced.

    stet run --watch    # serves it, and needs Node 22.15 or later
    stet test           # many of the page tests need Chromium
    stet prove
    stet release        # writes site/dist

Serve site/dist at the top of a site, with index.html for any address that isn't a file.

## What must always hold

- A kept print run changes only when the treasurer changes it, and any copy by which the parts differ from it is shown.
- A count goes to the square that it was typed in, and to no other.
- A pasted row that names a shop never goes to a shop of another name.
- Changing screen, reloading or closing never drops a number that was typed without asking.
- What's recorded is what the screen showed.
- A bundle that the plan shows as set by hand is the same on its label, on its round sheet and in the grid.
- A figure that's set by hand changes no estimate, and doesn't carry over to the next issue. With none set, every open shop shares the run.
- For every shop and range of months, brought forward plus charges, less payments and write-offs, is carried forward, to the penny, and the next range starts from it. The screen, statements, spreadsheet and round sheets agree.
- No shop is charged for a copy that came back or is still out.
- A payment goes to the shop whose whole name was typed, unless the treasurer chooses another.
- No payment is lost, counted twice or changed, unless the treasurer changes or removes it.

## Moving about the grid

- **The arrows, Home, End, Page Up and Page Down move,** and with Shift they select a block. Delete or Backspace clears it.
- **Typing replaces a cell's count.** Any arrow then keeps the count and moves one cell that way, or stays put at the grid's edge.
- **Enter, F2, a double click or a tap opens a cell to correct.** There Left and Right move within the text, and Up and Down keep it and move.
- **In either case,** Enter keeps the count and moves down, Tab moves right, and Page Up and Page Down move ten rows. Home and End stay within the text, and Escape drops it. A count that's refused stays open, with its reason, and the browser asks before the grid is left. Choosing another square or another sheet gives it up.
- **A stopped shop has a row on the sheets where it has a bundle.** Once it's showing, the row stays until that sheet is left or the page is reloaded, however its last bundle there goes.

## Bundles set by hand

- **A shop that takes the paper gets the figure that's typed for it,** a whole number from 0 to 9,999, and its row is marked “By hand”. The rest of the run goes to the other shops, and the advice is about theirs alone. Clearing the figure hands the shop back to the page.
- **A figure can't break a promise.** One that's below its shop's promised minimum can't be used, even if the promise was raised afterwards. For a promised shop that's shut, lower the promise, or record the issue and then correct that bundle.
- **The run still has to add up.** Figures can't be used if they leave it too short, or if every shop has one and copies are left over. The page offers the run that would fit, and doesn't change it unasked.
- **While a figure can't be used, the page says why, and nothing can be recorded.** Text that isn't such a number stays in its field, and isn't saved. Any other figure is saved, as one step of Undo.
- **A figure lasts until its issue is in the grid,** whatever else changes in the plan. Recording clears them all, and so does giving the grid that month, or a later one, by an issue's form. A shop that's stopped or removed loses its figure.

## Accounts

- **Recording an issue gives it the takings in Settings as its price.** Its form can give, correct or clear a price, from £0 to £100, and nothing else changes it. An issue with no price charges nothing.
- **A shop is charged for Left less Back,** at the issue's price. An uncollected bundle isn't charged. If it's priced, its copies are still out.
- **A payment or a write-off** has a shop, a date, an optional note, and whole pence from £0.01 to £9,999.99. Any other amount is refused. Overpaying leaves a credit, but a write-off that would put a shop in credit is refused. Both clear a shop's oldest charges first, whatever their dates.
- **A shop's whole name puts it first in the payment form's list,** whatever the capitals and outer spaces, so Enter picks it. The other shops that have that text follow, in the order they were added.
- **A range of months** has the charges of its issues, and the payments and write-offs that are dated in it. The copies still out, the oldest issue that isn't cleared and the count of issues with no price don't depend on it.
- **The payments' search finds a date or an amount as it's shown,** whole or in part. A row has to have every word that's typed.
- **A statement's lines go by date,** with a month's charge first. Ties keep the order they were added in.
- **Only the latest issue's round sheets show money.** A month to collect that has a price shows how many copies were left, beside it. A shop that owes is on them, even with no bundle. A round's total debt has no credits taken off it.
- **A shop that has been charged anything, or has a payment or a write-off, can't be removed.** Removing an issue takes its charges with it, and leaves payments and write-offs.

## Corrections

- **Recording an issue keeps its print run.** The issue's form can correct that, clear it, or give one to an issue that was typed by hand. While the bundles, subscriptions and reserved copies don't add up to it, the grid, the form and the Labels screen say by how many, and which way. Printouts don't. An issue with no kept run is the sum of its parts, and is never flagged.
- **A bundle can be corrected to less than its promise.** If it's of the latest issue, and the shop still takes the paper, a notice then names the shop and its promise.
- **A paste that covers the Shop column has to name each row's shop,** alone or as "name, village", whatever its capitals and outer spaces. Otherwise nothing changes. That includes a row of figures whose name is blank, unless they all are: a paste with no names goes by position.
- **Record waits for figures that it can read.** The print run, subscriptions and reserved copies keep what was typed, and while one can't be read, Record names it and records nothing. It also records nothing if the same click finds that another tab has changed the plan.
- **A number that can't be saved stays in its field,** on Next issue and in Settings, and the page names the field and says what it needs. Until it's put right, the browser asks before a change of screen, a reload or closing. Staying keeps the text, and leaving drops it. It also gives way when Undo or another tab changes that number, or the whole paper is replaced.
- **A volunteer is respelled from any of their shops.** Changing just the capitals there changes them on all that volunteer's shops, as one step of Undo. A shop that joins the round takes the spelling in use.

## The rules that it keeps

These are proved of the functions that work them out, for every call that returns. That the screens give those functions the right numbers, and show their answers, is only tested. Here a *count* is a Left or a Back in the grid, and a *figure* is a bundle that's set by hand.

**Dividing the run**

- **The run adds up.** Shop bundles, subscriptions and reserved copies come to exactly the print run, and the issue that's made keeps that run.
- **Promises come first.** Each shop that takes the paper gets at least its minimum, and one that has stopped gets nothing. That's so even if its bundle is set by hand.
- **A shop with a figure gets just that,** in any run that isn't refused.
- **A run is refused in these four cases, and no others.** Which reason is given is only tested.
  - It's too short for the subscriptions, the reserved copies, the figures and the other shops' promises.
  - A figure is below its shop's promise.
  - Every shop has a figure, and copies are left over.
  - No shop takes the paper.
- **Each other copy goes where it's likeliest to sell.** Going by the estimated chances, no other division that keeps the promises and figures could be expected to sell more. Among the shops with no figure, no copy beyond a promise would do better in another.
- **The advised run pays best.** It's compared with every run that keeps the promises and figures, and is longer or shorter than the present one by whole batches. Going by the same chances, none could be expected to make a penny more, however it was divided. The extra sales that are quoted for a run are those of the bundles that it would really have, and their takings are right to within a penny.
- **Setting or clearing a figure changes no count, shop or setting,** and so no estimate, and no other shop's figure.
- **The page drops a figure just when** its shop has stopped or been removed, or the grid has an issue of the plan's month or later. That it looks for those at every save, Record's included, is only tested.

**Reading the counts**

- **An uncollected return is never taken for a sellout.** A square with nothing in its Back cell is an uncollected bundle, and so is all of a newly divided issue. Only a bundle with 0 back is marked as sold out in the grid, or given missed sales. How many it missed is only tested.
- **A shop is estimated from its collected counts,** each of them once, and marked as special just if its issue was. The two numbers that all shops share are only tested: how much more a special issue sells, and the average sale.
- **A shop that has only sold out is estimated no lower than one with no counts** and the same tick for visitors, in each season. Any other shop gets what its own counts say. How large either estimate is, is only tested.
- **A special issue in summer counts as both.** It takes the shop's summer estimate, times the lift for special issues. How large those are is only tested.

**Packing and delivering**

- **The labels add up to the issue's bundles, subscriptions and reserved copies.** Each bundle of a recorded issue has a label with its shop and its count, even a bundle of one copy.
- **Nobody is missed on the rounds.** A shop that has a bundle, or uncollected returns from the three months before, is on its volunteer's round once, with that bundle and those months. That's so even if it has since stopped.

**Keeping the accounts**

- **No shop is charged for a copy that came back or is still out.** An issue charges its price for each of the others, and nothing if it has no price. The copies still out are those of the shop's priced, uncollected bundles.
- **Each account adds up.** For any shop and range, brought forward plus charges, less payments and write-offs, is carried forward. Each of those sums has just the issues, payments and write-offs of its own months, and the next range starts from what's carried forward. The totals balance in the same way, but that each is the sum of the shops' is only tested.
- **A statement runs from that brought forward to that carried forward,** a line at a time and by date, with a month's charge first. Each charge has the grid's counts and its issue's price, and each of the shop's payments and write-offs in the range is on it. That ties keep their order is only tested.
- **A round sheet that shows money has each shop's balance,** which is what all the months carry forward. Every shop that owes is on its volunteer's round, and the total is of the debts alone. That only the latest issue's sheets have money, and no labels do, is only tested.
- **The oldest issue that isn't cleared** is the first whose charge takes the shop past all that it has paid or had written off. There's none just when it owes nothing.
- **A shop's whole name puts a shop of that name first in the payment form's list,** and is never taken for a shop of another name unless that one is picked. Every shop that has the text in its name is still on the list. That Enter picks the first, and which spellings count as a shop's name, are only tested.
- **A payment changes only when it's corrected or removed.** Nothing else that's done to the shops, the issues or another payment touches it, and a new one comes off its own shop's debt once. Undo and restoring a backup replace the whole paper, and are only tested, as are reading an amount that's typed and adding one payment for a double click.
- **No write-off that's added or corrected puts a shop in credit,** or further into it. One that's within the shop's debt isn't refused for its amount.
- **A shop's removal is refused just if it has been charged anything, or has a payment or a write-off.**

**Keeping the records**

- **A change touches nothing else.** Adding, changing or removing a shop or an issue, or filling a square, leaves every other shop, issue and count as it was, though the plan can lose figures, as above. One that's refused changes nothing. For a paste of several squares, that's only tested. Respelling a volunteer changes the spelling on all their shops, and nothing else. When the form does that is only tested.
- **A kept run or a price isn't changed by a count in the grid, or by anything done to a shop or another issue.** The difference that's worked out is exactly the kept run less the parts, and is 0 if no run is kept. That the issue's form keeps them when something else in it is changed, and that each screen shows the difference, are only tested.
- **A pasted name is only let through for the shop that it names,** and the row that's refused is the first that differs. Splitting the paste into cells, finding the rows that it lies over, and which spellings count as a shop's name are only tested.
- **A shop, an issue or a payment is only changed from what was seen,** so a form that was left open can't take back another tab's change. That each form passes what it opened with is only tested.
- **A typed count goes to its own square,** and never over one that another tab has changed meanwhile. Every issue is on a sheet of the grid, and no sheet has two months of one name. Turning keys and pastes into a changed row is only tested.
- **A shop that a sheet has listed keeps its row,** unless the shop is removed. That the sheet remembers which it has listed is only tested.
- **Adding a shop can't crash,** whatever was saved. It's refused only if the records have run out of ids, which takes damage (see below).
- **The grid's spreadsheet has each bundle once,** even if its shop has stopped, and an uncollected one has blanks for its returns and sales. Writing those lines to the file is only tested.
- **No screen removes a shop, an issue, a payment or a write-off until a question has been answered yes.** This one is proved of the whole page, on Stet's experimental model of pages. It leaves out Undo and Redo, which don't ask. What the question says, that the yes removes the one that it named, and that replacing the whole paper asks too, are only tested.

## What's checked as it runs

**Returns can't exceed deliveries.** That's part of an entry's type, and is checked whenever an entry is made or read, so no entry can break it. Tests show that too many returns are refused when they're typed, pasted or in a backup.

**A damaged backup is refused.** It's also checked for figures or payments of a shop that it doesn't have, for a bundle set by hand that should have lapsed, and for a next_id so large that no adding of shops and payments could have reached it (past 2⁵³). Records like that last kind that are already in the browser still open, and refuse a new shop or payment.

**A tab only changes the paper that it's showing.** Each save, Undo and Redo first compares that with what's stored, and each yes with the paper that the question was about. If another tab has changed it, nothing is done, and the page says so. A browser has no lock on its storage, so two saves within a few milliseconds could still cross.

## What's only tested

- **The estimates,** which are floating-point statistics. Tests compare the chances with their definition, find the example's true demand again, try ordinary and special issues in each season, and check that an uncollected bundle changes no estimate. Generated counts check that both seasons' steady sales are found again, however far apart they are, and that a sellout doesn't lower its season's estimate once a shop has any counts. The small test paper's figures were worked out by a separate program, which isn't kept here. Nothing has been tried on a real paper's sales.
- **The accounts as a whole.** After generated runs of counts, prices, payments and corrections, every range's sums, the statements and the rounds are compared with a notebook that's kept in pence. The accounts' spreadsheet, the price that Record gives and the sum in the question about removing an issue are checked against the owner's own cases.
- **The grid's keys.** Random runs of counts, arrows, Enter, Tab, Page Up and Page Down are compared with a paper copy of the grid.
- **The question before leaving.** Back, a link and a reload are tried on every number of Next issue and Settings, and closing on one of each.
- **That those calls do return.** Generated papers, with wild figures and dates, are forecast, divided, advised on and labelled, and read back from their backups. A saved paper is also worked on with each of its numbers made wild in turn.
- **All else that the page draws and does,** including typing, pasting, reading a figure that's set by hand, the counts beside the round sheets' prices, the notice of a promise, what Record refuses, Undo, two tabs at once, full storage, phones and backups. The labels' size is tested in the browser's print layout, and not on a printer. No Welsh speaker has checked their words, or those of the round sheets and statements.

## Choices where the brief is silent

- A month's buyers are taken to be Poisson. A count matters half as much as one that's a year newer, so even a sellout can lower an estimate a little, by making the earlier counts older. Each shop has its own summer lift, and all special issues share one lift.
- An old sellout's missed sales go by today's estimate of its shop's demand, and not by what was known then. So they change as later counts come in.
- A shop with no counts is taken to be average, and one that has always sold out gets a rough guess. The page says so for both, and the plan marks both as a “Guess”. Until some copies come back, that guess is no lower, in either season, than for a shop with no counts and the same tick for visitors. So a tiny shop is sent too many once.
- A shop that only opens in summer is planned for in winter, unless it's stopped or set to 0.
- The estimate follows a real change slowly, and one shop's odd month can't be set aside.
- A shop with no promise can get no copies, and then gives no new counts. To send it a trial copy, promise it 1.
- A run that's too short is offered the exact number that it needs, and not whole batches.
- If two shops are equally likely to sell a copy, the smaller bundle gets it.
- A figure that's set by hand takes the place of its shop's promise in the run's bar. Setting one fixes the plan's month, as changing the subscriptions does, so removing the latest issue then doesn't move the plan back.
- While every bundle is set by hand, no other run is advised.
- Leaving 0 copies is the same as leaving a square blank.
- A form closes, with whatever was typed in it, if another tab removes its issue, shop or payment.
- Closing a form, even by a click outside it, drops what was typed without asking. A search or filter that hides a refused count's row gives it up.
- A statement's second page doesn't name its shop.
- The Shops search doesn't look at the badges.
- There's one issue to a month, and a planned run, a kept run or a bundle is at most 9,999 copies.
- Shops stay in the order they were added, in the grid and on each round.
- A round sheet asks for uncollected returns from the three months before its issue.
- The page is in English. Labels, round sheets and statements are headed in Welsh first.
- An issue that's added by hand has no price until its form gives it one. A price of £0 is still a price.
- A shop whose priced copies have all come back or are still out hasn't been charged anything, so it can be removed. A bundle that all came back has a line of £0.00 on a statement.
- An amount may have a £, and commas between its thousands. “12,50” is refused. The prices in Settings are typed without the £. A payment can have any date, even one in the future, and counts in the round sheets at once.
- A write-off is measured against all that the shop owes, whatever its date. A later payment or correction can still leave that shop in credit, and the write-off can then be cut or redated, but not raised.
- The form for payments keeps its date and its kind for the next one. A correction keeps its place among others of its date.
- The Accounts screen's totals take credits off, unlike a round's. Its spreadsheet has the listed shops and their totals, with a credit as a negative number.
- The range offers every month of each year that has an issue or a payment. Moving one end past the other takes the other along.

## The code

site/src/rules has the rules, with no vars or views. best_sharing.stet, pooling.stet and sound_advice.stet there are only proofs. book.stet saves the paper, leaving.stet asks before unsaved work is left, number_field.stet keeps a mistyped number to be corrected, mismatch.stet says when parts don't add up to a kept run, and grid/, plan/, labels/, accounts/, shops/ and settings/ are the screens.

It uses Stet's look, data tables, spreadsheet cursor, undo, dialogs, tabs, toasts, tooltips, shortcuts, combobox, file button and icons. These parts were left:

- The grid has its own markup on the cursor, in place of `grid.Grid` and `grid.Editor`. It needs a heading over each pair of columns, rows of totals, and a phone's number pad.
- A round sheet or a statement is a plain table, since it's a paper form with nothing to sort or search.
- extra/sortable doesn't suit a table's rows, so shops can't be dragged into another order.
