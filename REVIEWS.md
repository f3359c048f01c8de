# Reviews

## 9 January 2027, after "Set a bundle by hand"

I drove the built page in Chromium, by keys, mouse and touch. I tried odd figures, Record without Enter, double clicks, Undo, sorted rows, a stale second tab, pastes, payments, odd volunteers' names, printing, damaged records and backups, and 200 shops with ten years of issues and payments. On 25 random papers the accounts matched a separate calculation, and the plan kept its sum, promises and figures through random edits. Ten of those were recorded, and their labels and round sheets matched too. No proved rule failed.

Unless it says otherwise, each case begins afresh from the small test paper, Y Gloch, with its issues priced.

### Bugs

**1. An arrow key between two counts joins them into one wrong count, which is saved.**

- Input: in the grid, click Siop y Cei's Back cell for January. Press 1, Down, 2, Enter.
- Right: Siop y Cei has 1 back and Y Neuadd 2, so they owe £67.60 and £10.30. README.md says that counts are typed "as in a spreadsheet", where an arrow keeps what was typed and moves on. Enter in place of Down gives just that.
- Seen: Siop y Cei is saved with **12** back, and Y Neuadd is unchanged, so they owe £58.25 and £6.90. The 12 shows in the cell, but there's no message. Likewise 12, Right, 3, Enter in its Left cell saves **123** left. The page objects only if the joined number is impossible, as with more back than were left.

**2. A mistyped figure is dropped without a question, and Record then goes ahead without it.**

- Input: on Next issue, set Y Becws to 15. Type "2o" over it, choose Grid, choose Next issue, and Record.
- Right: the page asks before leaving. README.md says "The browser asks before you leave with typing that isn't saved", and that such text "stays in its field". The ticket says that Record records nothing until it's put right. The grid does ask about a count that it has refused.
- Seen: nothing is asked, the text and its warning are gone, and Record gives Y Becws 15. The same happens to "7o" in Print run, which is recorded as 60.
- A reload doesn't ask either, once Enter has been pressed. That's so for "1o" as a figure, "7o" as the run, and "£0.90" as the takings in Settings, which go back to 1.00.

### For the owner to decide

Each of these follows a rule in README.md, and could still hurt.

1. **A promised shop that's shut can't be set to 0,** though that's the ticket's own example. With 0 for Y Neuadd, Record is hidden until its promise is lowered, and nothing reminds you to put the promise back.
2. **A wedding counts as an ordinary month afterwards.** Make the run 100, set Y Neuadd to 40, record, and type 0 back. Its likely demand goes from 2 to 12, and it takes 11 of a run of 70 in March, where it had 8. One shop's month can't be marked as special.
3. **The estimate is slow to follow a real change.** On another paper, a shop sold 5 a month for 18 months, and then sold out of 15, 20, 25, 30, 35 and 40. Its likely demand is 14, which is less than any of those, and its 28th copy is given "under 1%".
4. **A slip in an old issue's year clears every figure, with no notice.** Set Y Becws to 15, add October 2027 to the grid in mistake for 2026, and correct the year. The plan is February's again, without the 15. Only Undo brings it back.
5. **A shop can be removed while it holds priced copies.** Add a shop, set it to 20, record, and remove it. The question doesn't mention the 20 copies, and they leave the accounts uncharged. The issue is then flagged as 20 short.
6. **A bundle that's uncollected for over three months leaves the round sheets.** Siop y Cei's 25 of January aren't on May's. They stay in "Still out", but no volunteer is asked for them, and they aren't charged.
7. **A payment can be dated far ahead with no warning.** One dated 2072 clears the debt on today's round sheet, but is on no statement that ends in 2027.
