# Notes

## Open questions
There are none.

## Rules that must always hold
1. The category contributions add up exactly to the headline, on the screen and in the saved figures, and each category's parts add up to it.
2. Prices are compared per unit, so a smaller package at the same price is an increase.
3. A real price replaces its estimate completely, so an estimate leaves no lasting error. In a month when every price counts, the months' changes compound to the direct change from the first basket, but for rounding.
4. A suspicious jump stays out of the figure until I accept it, and a price that I exclude stays out.
5. A gap is filled from the most similar goods that have prices, and is never shown or saved as collected.
6. A verdict is saved only for a jump that I could read in full on the screen, and had time to, however it came into view, and however slow the files are to read. It applies only to the prices that I saw, and survives a restart.
7. A line never becomes a price if it's half-written or faulty, or is below a broken header or a basket's header with no good header between them. The one exception is a broken header that ends with the header in force, which is rejected alone.
8. The surveyors' file is never changed, and closing never changes an existing file.
9. What's saved at closing is the month that I confirmed on the screen. The new basket always opens, and even after a crash, it exists only if both files are complete.
10. The headline is never rounded twice, and is the same figure everywhere that it appears. `--decimals` changes only how figures are shown, and not which prices count, my verdicts or next month's basket.
11. If a price is missing, every window that shows the figures lists one.

## Other rules
### Figures
- The index is the arithmetic mean of the price changes, weighted by last month's spending (Laspeyres), at every level.
- There's no headline until one price counts.
- An item or a category that has any price keeps its whole weight when it's averaged to fill a neighbor's gap, so filling a gap never moves the group that it's filled from.
- The headline and the changes are rounded from the full figure to the nearest 0.01, or 0.1 with `--decimals 1`, with ties going away from 0. Zero has no sign.
- Contributions, and the collected and filled-in points, are rounded from the full figures to the same decimals by largest remainder, so two equal ones may differ by 1 in the last decimal. The collected share is rounded down.
- Columns grow to fit the largest figure, and have room for two decimals even if one is shown, so the same names and columns fit. If the tree is short of room, it leaves out `Weight %`, then `Real %`, then `Change %`, and keeps `Points`.
- The chart has the headline's last 26 values since the screen was opened, as they were shown, so a change too small to show isn't a move. A short screen leaves out the chart, then the large digits, then the last move, and keeps what the headline rests on.

### Files
- Names and units match whatever their case, and spaces around them are ignored.
- Numbers are above 0 and below about 9 trillion, and have at most 6 decimals. The weights' total has the same limit. A category has at most 50 levels.
- A basket's `months_filled` is a whole number from 0 up, with the same upper limit, and `2.0` is read as 2. Absent or blank means 0. It changes no figure, threshold or verdict.
- The basket is read once, at the start. Any faulty line in it stops the program, as does an item that's in two categories, or twice in one shop.
- The prices and the decisions are read again twice a second, so they can't be pipes or devices. If one can't be read, or the prices' header is wrong, the figures stay as they were and the status line says why. The program may be started before the price file exists.
- A price line counts only once it ends in a line break, and a cell can't span lines. Blank lines are skipped.
- A line that names every column, and isn't a basket's header, is a header for the lines below it, so files can be joined end to end. If it names one twice, those lines are rejected. A header that starts with an extra column keeps all five names when it's joined to a line, so that line's price is lost, and the lines below are rejected for their number of cells.
- A header that isn't valid CSV isn't a broken header, but only one rejected line.
- Only the price file has broken headers. A name that's in one twice counts once. "Letter for letter" includes case, spaces and quotes, but not a byte-order mark or the kind of line break. Below several broken headers or baskets' headers, a line's reason names the nearest.
- A price line is rejected if it's malformed or over 1 MiB, isn't in the basket, has a unit that can't be converted, or is over a million times last month's. An earlier price for that item and shop then stands.

### Jumps and missing prices
- The default threshold is 20%, for a rise or a fall per unit.
- A jump that's accepted fills gaps like any other real price, so it spreads to the shops that haven't reported the item yet.
- A change of exactly the threshold isn't suspicious. A suspicious correction withdraws the earlier price while it waits.
- A verdict is for one item and shop, with last month's and this month's price, size and unit. If any of those changes, the price is judged afresh. A verdict holds whatever the threshold is.
- A verdict counts only once it's saved. Screens that share a decisions file see each other's verdicts, and the later of two on one jump wins. A damaged decisions file is never overwritten, and the program won't start with one. Nor is a verdict saved over the price file, if one file is named for both.
- The decisions file is made at the first verdict. If it then goes missing, its verdicts stand and new ones are refused until it's back. To start afresh, empty it, or remove it and restart.
- For one second after the list of jumps appears, a price or another screen's verdict changes it, the selection moves to another jump, or a larger window brings the selected jump into view, `a` and `x` are refused, since they were probably meant for another jump. If my verdict leaves the same jump selected, I can change my mind at once.
- That second, like the one for closing, runs from when the change is drawn to when the key is pressed. If it ends while the files are being read, a key that's pressed before that reading ends is refused too, since there's no telling when it came.
- If the rejected lines or the box for closing cover a jump before its second is over, or it changes behind them, the second starts again once they're closed. The same goes for figures behind the rejected lines.
- Jumps that wait are listed first, by weight times change. Missing prices are listed by weight. They include the excluded ones, which need collecting again, but not those that wait.
- Where `months_filled` is above 0, a jump has `~` before last month's price, and the selected missing price says "Missing for N months", counting this one.

### Closing
- It's refused without `--close-to`, without an estimate, while a jump waits, while the prices or decisions can't be read or the last price line is unfinished, if either file exists, or if the new basket wouldn't open.
- `y` reads the prices and the decisions once more. The box closes unsaved if a price, a verdict or the rejected lines have changed, or a file can't be read. No verdict can be given while it's open.
- A `y` that's typed before the box is drawn is refused if the figures had come into view, or been changed by a price or another screen, less than a second before `c`. The box stays open. A change that closed the box doesn't count once the screen has said so.
- The count of prices filled in includes the excluded ones.
- A failed save leaves neither file, though a folder that it made stays. If the disk won't let a file be taken back, the status line says so. A crash can leave `figures.csv` alone, which has to be removed before closing again.
- A price that counts is carried as reported. Any other is last month's, moved by the change that filled it, and its `months_filled` goes up by one. Every weight is moved by its entry's change. Results are rounded to the nearest millionth, with halves going up.
- The new basket has each entry's names as its own line spelled them, and the figures have them as the tree does. Both files end their lines with LF, and have no byte-order mark.

### The window
- The status line keeps a message for about four seconds, and for at least three after a slow save.
- With `--close-to`, `c` is offered at the end of the status line whenever there's room, since the row of keys is full at 80 columns.
- "Missing for N months" takes the place of the line below the list. If `~` would leave no room for a jump, it takes the space after the arrow.
- The two lists take rows from the tree and the headline if the selected jump or missing price needs them, but never push out what the headline rests on.
- With one decimal, a jump's promised headline is shorter, so in a narrow window its details may take a row less.
- A jump that still doesn't fit has a request for a larger window in place of its details, and `a` and `x` aren't offered.
- The selected missing price is always listed with its weight. It's named below its list only if its line there is shortened, and the window has room.
- The files are still followed while the window is too small. Once it's enlarged, the same lines are open and selected, and the focus is in the tree.
