# Reviews

## 2027-01-07, of 6caa2bb
I read all the code, and ran the built program on a terminal. I found two bugs, and neither is in the arithmetic.

The cases use this basket, and price files that start with `item,shop,price,size,unit`, unless they say otherwise:

    category,item,shop,weight,price,size,unit
    Food > Grains,Rice,Bay,30,2.00,1,kg
    Food > Grains,Rice,Hill,10,2.50,1,kg
    Food > Fish,Tuna,Dock,20,8.00,1,kg
    Transport,Bus,Depot,40,1.00,1,trip

### Bug 1. A price that changed behind the rejected lines can be accepted unseen
**Input.** At 80 by 24, start with these prices:

    Rice,Bay,2.06,1,kg
    Bus,Depot,1.01,1,trip
    Tuna,Dock,10.00,1,kg
    oops

Tuna waits at +25.00%. Press `r`, which covers the jump's name, change and prices. Append `Tuna,Dock,100.00,1,kg`, and wait two seconds. Press Escape, and `a` a fifth of a second later, meaning to accept the 10.00.

**The right answer.** `a` is refused, as it is just after a correction on the open screen, or after a larger window shows a jump. In NOTES.md, a decision "applies only to the prices that I saw" (rule 6), and is saved "only for a jump that I could read in full on the screen" (rule 9).

**What it did.** It said "Tuna, Dock: accepted", saved that verdict for 100.00, and moved the headline from +2.20% to +231.60%. The same happens with `r` and `a` typed together.

It can also decide another item. Append `Tuna,Dock,8.10,1,kg` and `Bus,Depot,10.10,1,trip` instead, and the same keys accept the bus fare, for +365.45%. The verdict can be reversed, if it's noticed.

### Bug 2. The shortest windows list no missing price
**Input.** At 60 by 15, start with `Rice,Bay,2.06,1,kg` and `Bus,Depot,1.01,1,trip`. That's the ticket's case 1.

**The right answer.** Tuna, Dock is listed. SPEC.md says that the most important missing prices are listed, README.md allows this size, and NOTES.md says that the lists take rows from the tree and the headline if the selected missing price needs them. There's a row to spare: once a jump waits at 80 by 15, a missing price is listed too.

**What it did.** The panel names nothing, and doesn't ask for a larger window. Moving down the list only changes "from Food" to "from Rice".

    ╭ Missing prices: 2 ─────────╮
    │Item, shop         Weight %…│
    │────────────────────────────│
    │Filled as +3.0% from Food   │
    ╰────────────────────────────╯

I saw it at 15 rows with 60, 73, 74, 80 and 130 columns, and at 16 rows with 60 and 73.

### For the owner to decide
Each of these follows README.md or NOTES.md, but could hurt.

1. **Should a header that's badly damaged also stop the lines below it?** After `Rice,Bay,2.06,1,kg`, send `product,store,size,cost,unit` and `Bus,Depot,1,1.15,trip`. The fare rose by 15%, but counts as a fall of 13.04%. The headline is -3.42% and not +7.80%. The month closes, and next month's basket has a fare of 1.00 for 1.15 trips. The only sign is "1 line rejected". A header with all five names does the same if it's written `"item", "shop", "size", "price", "unit"`, with spaces. It's also passed over if an extra column has an accent in Latin-1, such as `précédent`.
2. **Should a second `a` wait until the next jump has been seen?** With three jumps waiting, `aaa` typed at once accepts all three, so a double tap decides a jump that nobody has read.
3. **Should a rejected correction withdraw the earlier price?** After `Rice,Bay,2.30,1,kg` and `Rice,Bay,"2,03",1,kg`, the 2.30 still counts as collected. The line is shown as rejected.
4. **Should a batch that's sent twice undo a correction?** If 2.30 is corrected to 2.03, and the first batch is then appended again, 2.30 counts again with no warning.
5. **Should a line inside a quoted note be a price?** With a `note` column, a note of three lines whose second is `Bus,Depot,0.90,1,trip,` gives a collected fare of 0.90. The lines around it are shown as rejected.
6. **Are six decimals enough for weights "in any scale"?** Weights of 0.00001 and 0.00002 that both rise by 4% are carried as 0.00001 and 0.000021, with no warning. Weights that are shares of 1 in a large basket could be that small.

### What else I tried, and found right
- 300 generated islands against a model in exact fractions, with one decimal and two: the saved changes and points, and next month's weights and `months_filled`. Half had names with quotes, commas, control characters, byte-order marks and wide or combining letters.
- An exact tie made of thirds. Moves from 3 to 3.20, 2.90 and 2.90, and from 10 to 10.14, with equal weights, are exactly +0.35%, and show as +0.3%. That's within the billionth that the ticket settled.
- Odd numbers and options, the largest weights, changes and `months_filled`, UTF-16, bare carriage returns, and joined files with a byte-order mark.
- A price file that's cut short, emptied and put back, an emptied decisions file, links for every path, odd folders, closing twice, two screens deciding at once, and windows from 1 by 1 to 500 by 200.
- 100,000 jumps, verdicts or rejected lines, a million corrections, 50 levels of categories, and lines of a megabyte. No step took much over a second.

## 2027-01-07, of 6a73ed2
A second review of the same code, in the places that the first didn't go. I read the code, and ran the built program in tmux. I found two more bugs. The cases use the first review's basket and header, at 80 by 24.

### Bug 3. When reading the prices is slow, a key decides a price that has only just appeared
**Input.** Start with these prices, on a disk that takes 0.7 seconds to open the price file, as a shared folder might:

    Rice,Bay,2.06,1,kg
    Bus,Depot,1.01,1,trip
    Tuna,Dock,10.00,1,kg

I made the disk slow like this:

    strace -f -o /dev/null -P prices.csv -e trace=openat2 -e inject=openat2:delay_exit=700000 \
      tmp/main basket.csv prices.csv decisions.json

Tuna waits at +25.00%. Append `Tuna,Dock,100.00,1,kg`. A fifth of a second after the screen shows 100.00, press `a`, meaning to accept the 10.00.

**The right answer.** `a` is refused, as it is on a fast disk. NOTES.md says that `a` and `x` are refused for one second after a price changes the list, and that a decision "applies only to the prices that I saw" (rule 6). README.md says that with a slow disk, "the keys save what they would have saved without it, or are refused".

**What it did.** About a second later it said "Tuna, Dock: accepted", saved that verdict for 100.00, and moved the headline from +2.20% to +231.60%. That happened in all six tries, with delays of 0.7 and 1.2 seconds, and the key 0.2 or 0.5 seconds after the change. With a delay of 0.3 seconds, the key was refused. The rejected lines play no part, so this isn't bug 1.

- **Closing has it too.** Start without Tuna, with `--close-to` and a delay of 1.2 seconds. Append `Tuna,Dock,9.50,1,kg`, and type `c` and `y` together half a second after +2.20% turns into +5.35%. It closed the month at +5.35%, in all three tries. NOTES.md says that this `y` is refused, and on a fast disk it is.
- **A very large file does it on a fast disk,** while another line arrives every 0.3 seconds. I saw `a` accept the 100.00 with 200,000 prices, and with 100,000 that had each been sent three times. With 100,000 sent once or twice, it was refused.

### Bug 4. Enlarging the window can wipe the reason why the month wasn't closed
This one is minor, since nothing wrong is saved.

**Input.** Start with bug 3's three prices and `--close-to`, on a fast disk. Press `a`, and then `c`. Shrink the window to 50 by 10, append `Rice,Hill,2.90,1,kg`, wait a second, and enlarge it to 80 by 24.

**The right answer.** The status line says "Not closed: the prices have changed", as it does if the window keeps its size, or no jump is listed. The ticket for closing (00e1b33) says that the box "closes unsaved, and says why".

**What it did.** The box was gone, and the status line said "4 of 4 prices received". The reason was never shown. `y` then saved nothing, and said nothing.

### For the owner to decide
Each of these follows README.md or NOTES.md, but could hurt. They're numbered on from the first review's. Unless they say otherwise, the prices are `Rice,Bay,2.06,1,kg` and `Bus,Depot,1.01,1,trip`.

7. **Should a basket be refused as the price file?** It has all five columns. Close the month, and give the new basket as both files. The screen shows 0.00% with 100.00% collected, and closes. The estimates for Tuna and for Rice at Hill are then carried with `months_filled` of 0, as if they'd been collected. Giving last month's price file again also closes at 0.00%, with no warning.
8. **Should the screen keep saying that the month is closed?** Close at +2.20%, and append `Tuna,Dock,9.50,1,kg`. Five seconds later it shows +5.35%, and offers `c`. Nothing says that the saved figures differ.
9. **Should closing notice that the basket has been edited?** Correct the bus's weight from 40 to 4 while the screen is open. The month closes at +2.20% and not +2.88%, and the old weight is carried forward as 40.4, with no warning.
10. **Should a basket's last line need a line break, as a price's does?** With `weight` as the last column, a basket that's cut short in the bus's `40` opens with a weight of 4. The headline is +2.88% and not +2.20%, with no warning.
11. **Should a verdict last beyond its month?** Use one decisions file for three months, with Tuna at 10.00, 8.00 and 10.00. The first month's `a` also accepts the third month's jump. It's listed as accepted, never waits, and the month closes.

### What else I tried, and found right
- Links to the price file and to its folder that are made or pointed elsewhere while it runs, a folder that's replaced, a basket through a pipe, options in any order, and paths that clash with the folder for closing.
- 40,010 odd Unicode names and units through two closings, tabs in names, and prices of 19 digits through a verdict and a restart.
- The mouse, pasted text, Alt and capital letters, Ctrl-Z across a correction, and a terminal that hangs up.
- Lists that empty while their last line is selected, and the only price accepted and then excluded.
- Memory and open files stayed level over 240 updates of 20,000 prices. Among 100,000 jumps, each step down the list takes about 50 ms.
