# Reviews

The five bugs below have since been fixed. The choices for the owner stand.

## 9 January 2027, after "Set a bundle by hand"

I drove the built page in Chromium, by keys, mouse and touch. I tried odd figures, Record without Enter, double clicks, Undo, sorted rows, a stale second tab, pastes, payments, odd volunteers' names, printing, damaged records and backups, and 200 shops with ten years of issues and payments. On 25 random papers the accounts matched a separate calculation, and the plan kept its sum, promises and figures through random edits. Ten of those were recorded, and their labels and round sheets matched too. No proved rule failed.

Unless it says otherwise, each case begins afresh from the small test paper, Y Gloch, with its issues priced.

### Bugs

**1. An arrow key between two counts joins them into one wrong count, which is saved.**

- Input: in the grid, click Siop y Cei's Back cell for January. Press 1, Down, 2, Enter.
- Right: Siop y Cei has 1 back and Y Neuadd 2, so they owe £67.60 and £10.30. README.md says that counts are typed "as in a spreadsheet", where an arrow keeps what was typed and moves on. Enter in place of Down gives just that.
- Seen: Siop y Cei is saved with **12** back, and Y Neuadd is unchanged, so they owe £58.25 and £6.90. The 12 shows in the cell, but there's no message. Likewise 12, Right, 3, Enter in its Left cell saves **123** left. The page objects only if the joined number is impossible, as with more back than were left.

**2. A mistyped figure is dropped without a question, and Record then goes ahead without it.**

- Input: on Next issue, set Y Becws to 15. Type "2o" over it, choose Grid, choose Next issue, and Record.
- Right: the page asks before leaving. README.md says "The browser asks before you leave with typing that isn't saved", and that such text "stays in its field". The ticket says that Record records nothing until it's put right. The grid does ask about a count that it has refused.
- Seen: nothing is asked, the text and its warning are gone, and Record gives Y Becws 15. The same happens to "7o" in Print run, which is recorded as 60.
- A reload doesn't ask either, once Enter has been pressed. That's so for "1o" as a figure, "7o" as the run, and "£0.90" as the takings in Settings, which go back to 1.00.

### For the owner to decide

Each of these follows a rule in README.md, and could still hurt.

1. **A promised shop that's shut can't be set to 0,** though that's the ticket's own example. With 0 for Y Neuadd, Record is hidden until its promise is lowered, and nothing reminds you to put the promise back.
2. **A wedding counts as an ordinary month afterwards.** Make the run 100, set Y Neuadd to 40, record, and type 0 back. Its likely demand goes from 2 to 12, and it takes 11 of a run of 70 in March, where it had 8. One shop's month can't be marked as special.
3. **The estimate is slow to follow a real change.** On another paper, a shop sold 5 a month for 18 months, and then sold out of 15, 20, 25, 30, 35 and 40. Its likely demand is 14, which is less than any of those, and its 28th copy is given "under 1%".
4. **A slip in an old issue's year clears every figure, with no notice.** Set Y Becws to 15, add October 2027 to the grid in mistake for 2026, and correct the year. The plan is February's again, without the 15. Only Undo brings it back.
5. **A shop can be removed while it holds priced copies.** Add a shop, set it to 20, record, and remove it. The question doesn't mention the 20 copies, and they leave the accounts uncharged. The issue is then flagged as 20 short.
6. **A bundle that's uncollected for over three months leaves the round sheets.** Siop y Cei's 25 of January aren't on May's. They stay in "Still out", but no volunteer is asked for them, and they aren't charged.
7. **A payment can be dated far ahead with no warning.** One dated 2072 clears the debt on today's round sheet, but is on no statement that ends in 2027.

## 9 January 2027, a second look

The code is as it was, so all of the above stands. I drove the release build in Chromium, and looked elsewhere: stopped shops in the grid, Enter and Tab, copying and clearing blocks, fast typing on a slowed processor, the payment form's list of shops and its dates, the search boxes, odd text in Settings and the forms, odd addresses, a slow or lost network during Record, full storage with a second tab, a killed browser, restoring twice, printing to PDF, and the estimates for a dozen odd histories. The killed browser lost nothing, and no proved rule failed.

Each case begins afresh from Y Gloch, with its issues priced, unless it says otherwise.

### Bugs

**1. Clearing and retyping a stopped shop's count overwrites another shop's.**

- Input: add a shop, Y Garej, type 12 in its Left cell for January, and mark it as stopped. In the grid, click that 12, press Delete, type 20, and press Enter.
- Right: Y Garej has 20 left, and no other shop changes. That's what the same keys do if it hasn't stopped, and README.md says "A typed count goes to its own square".
- Seen: Y Garej's row disappears at Delete, and the 20 is saved over **Y Neuadd's** 8, with no warning. Y Neuadd then owes £17.10, and not £6.90. Y Garej has no bundle, and no row to type one in. It happens when the bundle is the stopped shop's only one on that sheet, and with Backspace too. From the middle of the grid, the count goes to the shop below.

**2. A shop's full name and Enter can give its payment to another shop.**

- Input: add Y Post in Llanfair Uchaf, and then Y Post in Llanfair. In Add payments or write-offs, type "Y Post, Llanfair", Enter, 10, Enter, which are the keys that README.md gives.
- Right: Y Post, Llanfair has paid £10. That's its whole name, and before Enter the form itself says "Y Post, Llanfair owes £0.00." Tab in place of that Enter does credit it.
- Seen: the list highlights the other shop, and **Y Post, Llanfair Uchaf** gets the £10. The form names that shop afterwards, but nothing warns that it isn't the one that was typed.

**3. Searching the payments for an amount or a date, as it's shown, finds nothing.**

- Input: add a payment of £10 for Y Becws, dated 9 January 2027. Its row reads "9 January 2027" and "£10.00". Search that tab for "£10.00", "£10", "January" or "9 January 2027".
- Right: the payment is found. A treasurer who's checking whether it was entered would otherwise enter it again.
- Seen: "No results", each time. "10.00" and "Jan" do find it.

### For the owner to decide

1. **Enter doesn't step over an uncollected bundle.** Going down January's Back column from Y Becws, type 1, Enter, Enter, 0, Enter, meaning to skip Siop y Cei. The second Enter opens its cell, so it's saved as sold out, and charged £21.25. Some spreadsheets do that, but Excel moves down.
2. **Left, Tab, Back, Enter doesn't return to the Left column,** as Excel does. From Y Becws's Left for January, 11, Tab, 1, Enter, 20, Enter saves 20 *back* for Siop y Cei.
3. **An old sellout's missed sales come from today's demand.** On another paper, a shop sold 4 a month in 2024, apart from one sellout of 5, which was marked "+1". After two years of selling 40 a month, that same square says "+31". README.md doesn't say so.
4. **A shop that only opens in summer is planned for in winter, and isn't marked as a guess.** On another paper, one that sold 36 in July and in August, and had no other bundles, gets 25 of February's run. It has to be stopped, or set to 0, by someone who remembers.
5. **A statement's second page doesn't name its shop,** though it has the sum that's owed. With all months chosen, the example's 18 statements print on 36 pages of A4, so they could be mixed up.
6. **A click outside the payment form closes it,** and drops the shop and amount that were typed, with no question.
