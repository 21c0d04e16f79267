# Notes

## Open questions
There are none.

## Rules that must always hold
1. The category contributions add up exactly to the headline, on the screen and in the saved figures, and each category's parts add up to it.
2. Prices are compared per unit, so a smaller package at the same price is an increase.
3. A real price replaces its estimate completely, so an estimate leaves no lasting error. In a month when every price counts, the months' changes compound to the direct change from the first basket, but for rounding.
4. A suspicious jump stays out of the figure until I accept it, and a price that I exclude stays out.
5. A gap is filled from the most similar goods that have prices, and is never shown or saved as collected.
6. A verdict is saved only for a jump that I could read in full on the screen, and had time to, however it came into view, and however slow the files are to read. It applies only to the prices that I saw, and survives a restart.
7. A line never becomes a price if it's half-written or faulty, or is below a broken header or a basket's header with no good header between them. The one exception is a broken header that ends with the header in force, which is rejected alone.
8. The surveyors' file is never changed, and closing never changes an existing file.
9. What's saved at closing is the month that I confirmed on the screen. The new basket always opens, and even after a crash, it exists only if both files are complete.
10. The headline is never rounded twice, and is the same figure everywhere that it appears. `--decimals` changes only how figures are shown, and not which prices count, my verdicts or next month's basket.
11. If a price is missing, every window that shows the figures lists one.

## Other rules
### Figures
- The index is the arithmetic mean of the price changes, weighted by last month's spending (Laspeyres), at every level. There's no headline until one price counts.
- A price's change is rounded away from 0 to a billionth, and a gap's to the nearest billionth.
- An item or a category that has any price keeps its whole weight when it's averaged to fill a neighbor's gap, so filling a gap never moves the group that it's filled from.
- Contributions, and the collected and filled-in points, are rounded by largest remainder, so two equal ones may differ by 1 in the last decimal. Zero has no sign.
- Weights, collected shares, the threshold and a jump's own change always have two decimals.
- The chart has the headline's last 26 values since the screen was opened, as they were shown, so a change too small to show isn't a move.

### Files
- Names and units match whatever their case, and spaces around them are ignored. Blank lines are skipped.
- Any faulty line in the basket stops the program, as does an item that's in two categories, or twice in one shop.
- A basket's `months_filled` is a whole number from 0 up to the limit on numbers, and `2.0` is read as 2. Absent or blank means 0. It changes no figure, threshold or verdict.
- The prices and the decisions are read again twice a second. If one can't be read, or the prices' first header is wrong, the figures stay as they were and the status line says why. The program may be started before the price file exists.
- A price line is rejected if it's malformed, isn't in the basket, or breaks one of README.md's limits.

### Headers in the price file
- A line that names all five columns is a header. If it names one twice, it's rejected, with the lines below it.
- A line that has just three or four of the names as whole cells is a broken header, and its reason says which it lacks. A name that's there twice counts once. Only the price file has broken headers.
- To end with the header in force, a broken header has to match its case, spaces and quotes, but not a byte-order mark or the kind of line break. Below a broken header or a basket's, none is in force.
- A header that has all seven of a basket's required names is a basket's header. As the first header, it's a wrong one. A header with only one of `category` and `weight` is a good one.
- Below broken headers or baskets' headers, a line's reason gives the line number of the nearest.
- A header that starts with an extra column keeps all five names when it's joined to a line, so that line's price is lost, and the lines below are rejected for their number of cells.

### Jumps and missing prices
- A jump that's accepted fills gaps like any other real price, so it spreads to the shops that haven't reported the item yet.
- A suspicious correction withdraws the earlier price while it waits.
- If the price, size or unit of either month changes, a jump is judged afresh. A verdict holds whatever the threshold is.
- Screens that share a decisions file see each other's verdicts, and the later of two on one jump wins. A damaged decisions file is never overwritten, and the program won't start with one.
- The decisions file is made at the first verdict. If it then goes missing, its verdicts stand and new ones are refused until it's back. To start afresh, empty it, or remove it and restart.
- Jumps that wait are listed first, by weight times change. Missing prices are listed by weight. They include the excluded ones, which need collecting again, but not those that wait.
- Where `months_filled` is above 0, a jump has `~` before last month's price, and the selected missing price says "Missing for N months", counting this one.

### Time to read
- A jump is on the screen in full when its item, shop, change, both prices and promised headline are.
- The second before `a` and `x` count starts when the list of jumps appears, a price or another screen's verdict changes it, a larger window brings the selected jump into view, or the selection moves to another jump, even by my own arrow or click. If my verdict leaves the same jump selected, I can change my mind at once.
- A `y` that's typed before the box is drawn is refused if the figures had come into view, or been changed by a price or another screen, less than a second before `c`. The box stays open. A change that closed the box doesn't count once the screen has said so.
- Each second runs from when the change is drawn to when the key is pressed. If it ends while the files are being read, a key that's pressed before that reading ends is refused too, since there's no telling when it came.
- If the rejected lines or the box for closing cover a jump before its second is over, or it changes behind them, the second starts again once they're closed. The same goes for figures behind the rejected lines.

### Closing
- Besides the cases in README.md, closing is refused while a file can't be read, if either saved file is already in the folder, or if the new basket would break a basket's limits.
- The box closes unsaved, and says why, if a price, a verdict or the rejected lines change, or a file can't be read. `y` reads both files once more to find out.
- The box has the headline, the collected share, and the counts of rejected lines and of prices filled in, which include the excluded ones.
- A failed save leaves neither file, though a folder that it made stays. If the disk won't let a file be taken back, the status line says so.
- An estimate is carried with last month's size and unit. Carried weights and estimates are rounded to the nearest millionth, with halves going up.
- The new basket has each entry's names as its own line spelled them, and the figures have them as the tree does. Both files end their lines with LF, and have no byte-order mark.

### The window
- Columns grow to fit the largest figure, and have room for two decimals even if one is shown, so the same names and columns fit. If the tree is short of room, it leaves out `Weight %`, then `Real %`, then `Change %`, and keeps `Points`.
- The two lists take rows from the tree and the headline if the selected jump or missing price needs them. A short screen leaves out the chart, then the large digits, then the last move, and always keeps what the headline rests on.
- A jump that still doesn't fit has a request for a larger window in place of its details, and `a` and `x` aren't offered. With one decimal, its promised headline is shorter, so its details may take a row less.
- The selected missing price is always listed with its weight. It's named below its list only if its line there is shortened, and the window has room.
- "Missing for N months" takes the place of the line below the list. If `~` would leave no room for a jump, it takes the space after the arrow.
- The status line keeps a message for about four seconds, and for at least three after a slow save.
- With `--close-to`, `c` is offered at the end of the status line whenever there's room, since the row of keys is full at 80 columns.
- The files are still followed while the window is too small. Once it's enlarged, the same lines are open and selected, and the focus is in the tree.
