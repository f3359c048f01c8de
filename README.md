# Community Paper Delivery Grid

This is a page for the treasurer of a *papur bro*, a Welsh-language community monthly. You type how many copies were left at each shop and how many came back. The page estimates the demand that sellouts hid, divides the next print run, prints the bundles' labels and keeps each shop's account.

It has no server, and keeps its records in your browser, so download a backup from Settings after each issue. It's written in Stet, whose pages are experimental, and it has only been tried in Chromium.

## Starting it

You need Stet, and Node 22.15 or later. Run this in the project's folder, and open the address that it prints.

    stet run --watch

To put the page on the web, run `stet release`. Serve site/dist at the top of a site, with index.html for any address that isn't a file.

## A worked example

A first visit shows an invented paper with thirty shops. These steps replace it with one of three, and give the same numbers on any date.

1. Choose **Start your own**, and then **Start**.
2. Go to **Shops**, and choose **Add shops**. Type the name Y Post and press Enter, and do the same for Y Garej. Add Y Caffi with a **Promised minimum** of 5, and choose **Close**.
3. Go to **Grid**, choose **Add an issue**, and then **Add**, which gives you this month's. Click a column's top cell, and type these counts down it, with Enter after each.

   | Shop | Left | Back |
   |-|-|-|
   | Y Post | 20 | 0 |
   | Y Garej | 20 | 8 |
   | Y Caffi | 10 | 8 |

   Y Post sold out, so its 0 is marked +7, for the sales that it probably missed.
4. Go to **Next issue**. Type 60 in **Print run** and 10 in **Subscriptions**, with Enter after each. Y Post gets 30 copies, Y Garej gets 15, and Y Caffi gets the 5 that it was promised. The page says that a longer run wouldn't pay.
5. Choose **Record and make labels**. There are labels for 30, 15 and 5 copies, and one for the 10 subscriptions, which makes 60.

Print the labels on A4 sheets of 14, and the volunteers' **Round sheets**. Each month after that, type the returns in the grid and repeat steps 4 and 5. Type 0 for a sellout, and leave the cell blank if nobody has collected.

**Accounts** shows who owes what, and prints statements. Money that comes back is typed there: part of a shop's name, Enter, the amount and Enter. **Settings** has the paper's name, its prices and its summer months, and explains the estimate.

## What's proved, and what's only tested

Stet has proved how the run is divided and advised on, which counts an estimate uses, that the labels and the accounts add up, and that a change touches nothing else. Each rule below says whether it's proved. A proof covers the function that works the rule out, for every call that returns.

Everything else is only tested. That includes how large the estimates are, all that the screens draw and do, and that they give the proved functions the right numbers. The tests work through a small paper, compare the accounts and the grid's keys with simple models, and try papers with wild numbers and dates, to see that the calls do return.

Nothing has been tried on a real paper's sales, or on a printer. No Welsh speaker has checked the printouts. The small paper's chances were worked out by a separate program, which isn't kept here.

## The rules that must always hold

A *count* is a Left or a Back in the grid, and a *square* holds a shop's two counts for one issue. A *figure* is a bundle that's set by hand. A *number* is anything else that's typed as one, such as the print run, and an *amount* or a *sum* is money.

- **Shop bundles, subscriptions and reserved copies add up exactly to the print run** when it's divided, and the issue keeps that run. This is proved.
- **Promised minimums are filled before any other copies are shared.** Each shop that takes the paper gets at least its minimum, even if it has a figure, and a stopped shop gets nothing. This is proved.
- **Returns can't exceed deliveries.** This is checked whenever a square is typed, pasted or read from a backup.
- **An uncollected return is never mistaken for a sellout.** A bundle with a blank Back is uncollected, and so is all of a newly divided issue. Only one with 0 back is marked as sold out, or given missed sales. This is proved.
- **A count goes to the square that it was typed in, and to no other.** It's proved that saving a row changes just the squares that were typed, and never one that another tab has changed meanwhile. Turning keys and pastes into that row is only tested.
- **A pasted row that names a shop never goes to a shop of another name.** The comparison is proved, and refuses the first row that differs. Splitting the paste, finding the rows under it and which spellings match are only tested.
- **Changing screen, reloading or closing the tab never drops a typed number, count or figure without asking.** This is only tested.
- **What's recorded is what the screen showed.** This is only tested.
- **A shop with a figure gets just that,** in the grid, on its label and on its round sheet. The division, the labels and the rounds are each proved.
- **A figure changes no estimate, and doesn't carry over to the next issue.** It's proved that setting one changes no count, shop, setting or other figure. It's also proved to be dropped just when its shop has stopped or been removed, or the grid has an issue of the plan's month or later. That every save looks for those is only tested.
- **A kept print run changes only when the treasurer changes it, and any copy by which the parts differ from it is shown.** The difference is proved, and so is that no count, shop or other issue changes a run or a price. The issue's form and the showing are only tested.
- **No shop is charged for a copy that came back or is still out.** An issue charges its price for each of the others, and nothing if it has no price. This is proved.
- **Each account adds up to the penny.** For any shop and range of months, brought forward plus charges, less payments and write-offs, is carried forward, and the next range starts from it. This is proved, and so is that statements and round sheets agree with it. The spreadsheet, and that each total is the sum of the shops', are only tested.
- **A payment goes to the shop whose whole name was typed, unless the treasurer chooses another.** It's proved that this shop is first in the form's list. That Enter picks the first, and that capitals and outer spaces don't matter, are only tested.
- **No payment is lost, counted twice or changed, unless the treasurer changes or removes it.** This is proved, apart from Undo, replacing the whole paper and a double click on Add, which are only tested.

## The other rules, by subject

### The grid

It's proved that every issue is on a sheet, and that no sheet has two months of one name. It's also proved that a shop which a sheet has listed keeps its row, unless it's removed. Remembering which it has listed is only tested, as are these.

- The arrows, Home, End, Page Up and Page Down move, and with Shift they select a block. Delete or Backspace clears it.
- Typing replaces a cell's count, and any arrow then keeps it and moves, or stays put at the grid's edge. Enter, F2, a double click or a tap opens a cell to correct, and there Left and Right move within the text.
- In any open cell, Enter keeps the count and moves down, Tab moves right, and Page Up and Page Down move ten rows. Home and End stay within the text, and Escape drops it.
- A refused count stays open, with its reason. Choosing another square or sheet gives it up, and so does a search or filter that hides its row.
- Leaving 0 copies is the same as leaving a square blank.
- A stopped shop has a row on the sheets where it has a bundle. If that goes, the row stays until the sheet is left or the page is reloaded.
- A paste that covers the Shop column has to name each row's shop, alone or as "name, village", whatever its capitals and outer spaces. Otherwise nothing changes. A paste with no names at all goes by position.
- A bundle can be corrected to less than its promise. If it's of the latest issue, and the shop still takes the paper, a notice says so.

### Issues and shops

These are only tested, except where they say that they're proved.

- There's one issue to a month, and a run or a bundle is at most 9,999 copies.
- Recording gives an issue the takings in Settings as its price. One that's added by hand has no price or kept run until its form gives it one. The form can also correct or clear either. A price is from £0 to £100, and £0 is still a price.
- While an issue's parts don't add up to its kept run, the grid, its form and the Labels screen say by how many, and which way. Printouts don't.
- Removing an issue takes its charges with it, and leaves payments and write-offs.
- A shop can't be removed if it has been charged anything, or has a payment or a write-off. Any other can, even one with copies still out. This is proved.
- Changing just the capitals of a shop's volunteer respells them on all their shops, as one step of Undo. A shop that joins a round takes the spelling in use. It's proved that respelling changes nothing else.
- Shops stay in the order they were added, in the grid, on each round and in the payment form's list. The Shops search doesn't look at the badges.

### The estimate

These are proved, though the sizes of the estimates aren't.

- A shop is estimated from its collected counts, each of them once, and marked as special just if its issue was.
- A shop that has only sold out is estimated no lower, in either season, than one with no counts and the same tick for visitors. So a tiny shop is sent too many once. Any other shop gets what its own counts say.
- A special issue in summer takes the shop's summer estimate, times the lift for special issues.

These are only tested.

- A month's buyers are taken to be Poisson. Each shop has its own summer lift, and all special issues share one lift.
- A count matters half as much as one that's a year newer, so even a sellout can lower an estimate a little. The estimate follows a real change slowly, and one shop's odd month can't be set aside.
- A shop with no counts is taken to be average. The plan marks it as a “Guess”, as it does one that has always sold out.
- An old sellout's missed sales go by today's estimate, so they change as later counts come in.
- A shop that only opens in summer is planned for in winter, unless it's stopped or set to 0.

### Dividing the run

These are proved.

- Each copy beyond the promises and figures goes where it's likeliest to sell. Going by the estimated chances, no other division that keeps those could be expected to sell more.
- The advised run pays best. No run that keeps the promises and figures, and differs from the present one by whole batches, could be expected to make a penny more. The extra sales that are quoted are those of its real bundles, and their takings are right to within a penny.
- A run is refused in four cases, and no others. It's too short for the subscriptions, reserved copies, figures and promises; a figure is below its shop's promise; every shop has a figure, and copies are left over; or no shop takes the paper.

These are only tested.

- While the run is refused, the page says why, and nothing can be recorded. It keeps the figures, offers the exact run that would fit, and doesn't change it unasked.
- If two shops are equally likely to sell a copy, the smaller bundle gets it.
- A shop with no promise can get no copies, and then gives no new counts. To send it a trial copy, promise it 1.
- A figure is typed under **Your figure**, and marks its row “By hand”. It takes the place of its shop's promise in the run's bar, and clearing it hands the shop back to the page. For a promised shop that's shut, lower the promise, or record the issue and then correct its bundle.
- The advice is about the shops with no figure, so there's none while every shop has one.
- Setting a figure fixes the plan's month, as changing the subscriptions does. Removing the latest issue then doesn't move the plan back.

### Typing that isn't saved

These are only tested.

- A number or a figure that can't be saved stays in its field, and the page names the field and says what it needs. It goes if you agree to leave the screen, if Undo or another tab changes what's saved there, or if the whole paper is replaced.
- While Next issue has one, Record names the field and records nothing. It also records nothing if the same click finds that another tab has changed the plan.
- Closing a form, even by a click outside it, drops what was typed without asking. A form also closes if another tab removes its issue, shop or payment.
- An amount may have a £, and commas between its thousands, but “12,50” is refused. The prices in Settings are typed without the £.

### Labels and round sheets

These are proved.

- Each bundle of a recorded issue has a label with its shop and its count, even a bundle of one copy. The labels add up to the bundles, subscriptions and reserved copies.
- A shop that has a bundle, or uncollected returns from the three months before, is on its volunteer's round once, with that bundle and those months. That's so even if it has stopped.
- A round sheet that shows money also has every shop that owes, and each shop's balance. Each priced month to collect has its price and the copies that were left. The round's total has no credits taken off it.

It's only tested that just the latest issue's round sheets show money. The page is in English, but labels, round sheets and statements are headed in Welsh first.

### Accounts

These are proved.

- A range of months has the charges of its issues, and the payments and write-offs that are dated in it.
- A shop's copies still out are those of its priced, uncollected bundles, whatever the range.
- Payments and write-offs clear a shop's oldest charges first, whatever their dates and the range. So the oldest issue that isn't cleared is the first whose charge takes the shop past all of them, and there's none just when it owes nothing.
- A write-off's amount is refused just if it would put a shop in credit, or further into it, going by all that the shop owes. If a later change leaves the shop in credit, the write-off can be cut or redated, but not raised. Overpaying leaves a credit.
- A statement goes by date, with a month's charge first. Each charge has the grid's counts and its issue's price, and each of the shop's payments and write-offs in the range is on it.
- The payment form lists every shop that has the typed text in its name.

These are only tested.

- A payment or a write-off has a shop, an optional note, and whole pence from £0.01 to £9,999.99. It can have any date, even one in the future, and is in the round sheets' balances at once. The form keeps its date and kind for the next one.
- Payments of one date keep the order they were added in, even after a correction.
- A bundle that all came back has a line of £0.00 on a statement. A statement's second page doesn't name its shop.
- The payments' search finds a date or an amount as it's shown, whole or in part. A row has to have every word that's typed.
- The screen's totals take credits off. Its spreadsheet has the listed shops and their totals, with a credit as a negative number.
- The range offers every month of each year that has an issue or a payment, and moving one end past the other takes the other along. The note of how many issues have no price doesn't depend on it.

### Keeping the records

These are proved.

- Adding, changing or removing a shop or an issue, or filling a square, leaves every other shop, issue and count as it was. A change that's refused changes nothing, though for a paste of several squares that's only tested.
- A shop, an issue or a payment is only changed from what was seen, so a form that was left open can't take back another tab's change. That each form passes what it opened with is only tested.
- No screen removes a shop, an issue, a payment or a write-off until a question has been answered yes, though Undo and Redo don't ask. This is proved of the whole page, on Stet's experimental model of pages. What the question says, and that the yes removes the one that it named, are only tested.
- Adding a shop can't crash, and is refused only if damaged records have run out of ids.
- The grid's spreadsheet has each bundle once, even if its shop has stopped, with blanks for an uncollected one's returns and sales. Writing the file is only tested.

These are checked as the page runs.

- A tab only changes the paper that it's showing. If another tab has changed that before a save, an Undo, a Redo or a yes, nothing is done, and the page says so. A browser has no lock on its storage, so two saves within a few milliseconds could still cross.
- A damaged backup is refused. That includes one with counts or payments of a shop that it doesn't have, a figure that should have been dropped, or ids past 2⁵³. Records with such ids that are already in the browser still open, and refuse a new shop or payment.

These are only tested.

- The last 100 changes can be undone, until the page is reloaded or another tab saves. Replacing the whole paper asks first.
- If the browser won't store a change, a warning stays up, with a backup to download. Records that can't be read can be downloaded from Settings, even after they've been replaced.

## The code

`stet prove` proves the claims, and `stet test` runs the tests, many of which need Chromium. AGENTS.md says where things go.

Most of the rules are in site/src/rules. Those that only one screen needs are beside it, and these files there have proved claims too.

| File in site/src | What it proves |
|-|-|
| grid/rows.stet | Which square a count is saved to, and which issues and shops a sheet has |
| grid/pasting.stet | The check of a paste's names |
| grid/sheet_table.stet | Which squares are marked as sold out or uncollected |
| accounts/shop_field.stet | Which shop a typed name stands for |
| settings/spreadsheet.stet | The lines of the grid's spreadsheet |
| app.stet | That nothing is removed without a question |

The page uses Stet's look, data tables, spreadsheet cursor, undo, dialogs, tabs, toasts, tooltips, shortcuts, combobox, file button and icons. These parts were left:

- The grid has its own markup on the cursor, in place of `grid.Grid` and `grid.Editor`. It needs a heading over each pair of columns, rows of totals, and a phone's number pad.
- A round sheet or a statement is a plain table, since it's a paper form with nothing to sort or search.
- extra/sortable doesn't suit a table's rows, so shops can't be dragged into another order.
