# Community Paper Delivery Grid

A page for the treasurer of a *papur bro*, a Welsh-language community monthly. It keeps the copies that were left at each shop and those that came back, estimates the demand that sellouts hid, and divides the next print run. It has no server, and keeps its records in the browser.

It's written in Stet, whose pages are experimental. It has only been tried in Chromium.

## Using it

A first visit shows an invented paper with thirty shops. Try that, and then choose **Start your own**.

1. **Grid.** Type each shop's copies left and back, as in a spreadsheet, or paste them from one. Type 0 for a sellout, and leave the cell blank if nobody has collected.
2. **Next issue.** Give the print run, the subscriptions and the reserved copies. The page shows each bundle, and says whether a longer run would pay.
3. **Record and make labels** puts those bundles in the grid. Print their labels, on A4 sheets of 14, and a sheet for each volunteer's round.

**Shops** has each shop's promise and history. **Settings** has the prices, the summer months, backups and how the estimate works. The last 100 changes can be undone, until the page is reloaded or another tab saves.

The browser asks before you leave with typing that isn't saved. If it won't store a change, a warning stays up, with a backup to download. Records that can't be read can be downloaded from Settings, even after they've been replaced.

    stet run --watch    # serves it, and needs Node 22.15 or later
    stet test           # many of the page tests need Chromium
    stet prove
    stet release        # writes site/dist

Serve site/dist at the top of a site, with index.html for any address that isn't a file.

## What must always hold

- A kept print run changes only when the treasurer changes it, and any copy by which the parts differ from it is shown.
- A pasted row that names a shop never goes to a shop of another name.
- What's recorded is what the screen showed.
- For every shop and range of months, brought forward plus charges, less payments and write-offs, is carried forward, to the penny, and the next range starts from it. The screen, statements, spreadsheet and round sheets agree.
- No shop is charged for a copy that came back or is still out.
- No payment is lost, counted twice or changed, unless the treasurer changes or removes it.

## Accounts

- **Recording an issue gives it the takings in Settings as its price.** Its form can give, correct or clear a price, from £0 to £100, and nothing else changes it. An issue with no price charges nothing.
- **A shop is charged for Left less Back,** at the issue's price. An uncollected bundle isn't charged. If it's priced, its copies are still out.
- **A payment or a write-off** has a shop, a date, an optional note, and whole pence from £0.01 to £9,999.99. Any other amount is refused. Overpaying leaves a credit, but a write-off that would put a shop in credit is refused. Both clear a shop's oldest charges first, whatever their dates.
- **A range of months** has the charges of its issues, and the payments and write-offs that are dated in it. The copies still out, the oldest issue that isn't cleared and the count of issues with no price don't depend on it.
- **A statement's lines go by date,** with a month's charge first. Ties keep the order they were added in.
- **Only the latest issue's round sheets show money.** A shop that owes is on them, even with no bundle. A round's total debt has no credits taken off it.
- **A shop that has been charged anything, or has a payment or a write-off, can't be removed.** Removing an issue takes its charges with it, and leaves payments and write-offs.

## Corrections

- **Recording an issue keeps its print run.** The issue's form can correct that, clear it, or give one to an issue that was typed by hand. While the bundles, subscriptions and reserved copies don't add up to it, the grid, the form and the Labels screen say by how many, and which way. Printouts don't. An issue with no kept run is the sum of its parts, and is never flagged.
- **A bundle can be corrected to less than its promise.** If it's of the latest issue, and the shop still takes the paper, a notice then names the shop and its promise.
- **A paste that covers the Shop column has to name each row's shop,** alone or as "name, village", whatever its capitals and outer spaces. Otherwise nothing changes. That includes a row of figures whose name is blank, unless they all are: a paste with no names goes by position.
- **Record waits for figures that it can read.** The print run, subscriptions and reserved copies keep what was typed, and while one can't be read, Record names it and records nothing. It also records nothing if the same click finds that another tab has changed the plan.
- **A volunteer is respelled from any of their shops.** Changing just the capitals there changes them on all that volunteer's shops, as one step of Undo. A shop that joins the round takes the spelling in use.

## The rules that it keeps

These are proved of the functions that work them out, for every call that returns. That the screens give those functions the right figures, and show their answers, is only tested.

**Dividing the run**

- **The run adds up.** Shop bundles, subscriptions and reserved copies come to exactly the print run, and the issue that's made keeps that run.
- **Promises come first.** Each shop that takes the paper gets at least its minimum, and one that has stopped gets nothing. A run is refused only if it can't cover the promises, subscriptions and reserved copies, or no shop takes the paper.
- **Each other copy goes where it's likeliest to sell.** Going by the estimated chances, no copy beyond a promise would do better in another shop, and no other way to divide the run, with the promises kept, could be expected to sell more.
- **The advised run pays best.** Going by the same chances, no run that keeps the promises and is whole batches from the present one could be expected to make a penny more, however it was divided. The extra sales that are quoted for a run are those of the bundles that it would really have, and their takings are right to within a penny.

**Reading the counts**

- **An uncollected return is never taken for a sellout.** A square with nothing in its Back cell is an uncollected bundle, and so is all of a newly divided issue. Only a bundle with 0 back is marked as sold out in the grid, or given missed sales. How many it missed is only tested.
- **A shop is estimated from its collected counts,** each of them once, and marked as special just if its issue was. The two figures that all shops share, which are the special lift and the average sale, are only tested.
- **A shop that has only sold out is estimated no lower than one with no counts** and the same tick for visitors, in each season. Any other shop gets what its own counts say. How large either estimate is, is only tested.
- **A special issue in summer gets both lifts.** The proof covers which season's estimate and which lift are used, and not how large they are.

**Packing and delivering**

- **The labels add up to the issue's bundles, subscriptions and reserved copies.** Each bundle of a recorded issue has a label with its shop and its count, even a bundle of one copy.
- **Nobody is missed on the rounds.** A shop that has a bundle, or uncollected returns from the three months before, is on its volunteer's round once, with that bundle and those months. That's so even if it has since stopped.

**Keeping the records**

- **A change touches nothing else.** Adding, changing or removing a shop or an issue, or filling a square, leaves every other shop, issue and figure as it was. One that's refused changes nothing. Respelling a volunteer changes the spelling on all their shops, and nothing else. When the form does that is only tested.
- **A kept run isn't changed by a figure in the grid, or by anything done to a shop or another issue.** The difference that's worked out is exactly the kept run less the parts, and is 0 if no run is kept. That the issue's form keeps the run when something else in it is changed, and that each screen shows the difference, are only tested.
- **A pasted name is only let through for the shop that it names,** and the row that's refused is the first that differs. Splitting the paste into cells, finding the rows that it lies over, and which spellings count as a shop's name are only tested.
- **A shop or an issue is only changed from what was seen,** so a form that was left open can't take back another tab's change. That each form passes what it opened with is only tested.
- **A typed figure goes to its own square,** and never over one that another tab has changed meanwhile. Every issue is on a sheet of the grid, and no sheet has two months of one name. Turning keys and pastes into a changed row is only tested.
- **Adding a shop to the records can't overflow,** whatever was saved. It's refused only once their next_id is past 2⁵³.
- **The spreadsheet has each bundle once,** even if its shop has stopped, and an uncollected one has blanks for its returns and sales. Writing those lines to the file is only tested.
- **No screen removes a shop or an issue until a question has been answered yes.** This one is proved of the whole page, on Stet's experimental model of pages. It leaves out Undo and Redo, which don't ask. What the question says, that the yes removes the one that it named, and that replacing the whole paper asks too, are only tested.

## What's checked as it runs

**Returns can't exceed deliveries.** That's part of an entry's type, and is checked whenever an entry is made or read, so no entry can break it. Tests show that too many returns are refused when they're typed, pasted or in a backup.

**A damaged backup is refused.** It's also checked for figures of a shop that it doesn't have, and for a next_id so large that no adding of shops could have reached it (past 2⁵³). Records like that last kind that are already in the browser still open, and refuse a new shop.

**A tab only changes the paper that it's showing.** Each save, Undo and Redo first compares that with what's stored, and each yes with the paper that the question was about. If another tab has changed it, nothing is done, and the page says so. A browser has no lock on its storage, so two saves within a few milliseconds could still cross.

## What's only tested

- **The estimates,** which are floating-point statistics. Tests compare the chances with their definition, find the example's true demand again, try ordinary and special issues in each season, and check that an uncollected bundle changes no estimate. Generated counts check that both seasons' steady sales are found again, however far apart they are, and that a sellout doesn't lower its season's estimate once a shop has any counts. The small test paper's figures were worked out by a separate program, which isn't kept here. Nothing has been tried on a real paper's sales.
- **That those calls do return.** Generated papers, with wild figures and dates, are forecast, divided, advised on and labelled, and read back from their backups. A saved paper is also worked on with each of its numbers made wild in turn.
- **All else that the page draws and does,** including typing, pasting, the notice of a promise, what Record refuses, Undo, two tabs at once, full storage, phones and backups. The labels' size is tested in the browser's print layout, and not on a printer. No Welsh speaker has checked their words.

## Choices where the brief is silent

- A month's buyers are taken to be Poisson. A count matters half as much as one that's a year newer, so even a sellout can lower an estimate a little, by making the earlier counts older. Each shop has its own summer lift, and all special issues share one lift.
- A shop with no counts is taken to be average, and one that has always sold out gets a rough guess. The page says so for both, and the plan marks both as a “Guess”. Until some copies come back, that guess is no lower, in either season, than for a shop with no counts and the same tick for visitors. So a tiny shop is sent too many once.
- A shop with no promise can get no copies, and then gives no new counts. To send it a trial copy, promise it 1.
- A run that's too short is offered the exact number that it needs, and not whole batches.
- If two shops are equally likely to sell a copy, the smaller bundle gets it.
- Leaving 0 copies is the same as leaving a square blank.
- A form closes, with whatever was typed in it, if another tab removes its issue or shop.
- There's one issue to a month, and a planned run, a kept run or a bundle is at most 9,999 copies.
- Shops stay in the order they were added, in the grid and on each round.
- A round sheet asks for uncollected returns from the three months before its issue.
- The page is in English. Labels and round sheets are headed in Welsh first.

## The code

site/src/rules has the rules, with no vars or views. best_sharing.stet, pooling.stet and sound_advice.stet there are only proofs. book.stet saves the paper, leaving.stet asks before unsaved work is left, mismatch.stet says when parts don't add up to a kept run, and grid/, plan/, labels/, shops/ and settings/ are the screens.

It uses Stet's look, data tables, spreadsheet cursor, undo, dialogs, tabs, toasts, tooltips, shortcuts, combobox, file button and icons. These parts were left:

- The grid has its own markup on the cursor, in place of `grid.Grid` and `grid.Editor`. It needs a heading over each pair of columns, rows of totals, and a phone's number pad.
- A round sheet is a plain table, since it's a paper form with nothing to sort or search.
- extra/sortable doesn't suit a table's rows, so shops can't be dragged into another order.
