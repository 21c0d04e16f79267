# Reviews

## 2027-01-07, of 6caa2bb
I read all the code, and ran the built program on a terminal. I found two bugs, and neither is in the arithmetic.

The cases use this basket, and price files that start with `item,shop,price,size,unit`, unless they say otherwise:

    category,item,shop,weight,price,size,unit
    Food > Grains,Rice,Bay,30,2.00,1,kg
    Food > Grains,Rice,Hill,10,2.50,1,kg
    Food > Fish,Tuna,Dock,20,8.00,1,kg
    Transport,Bus,Depot,40,1.00,1,trip

### Bug 1. A price that changed behind the rejected lines can be accepted unseen
**Input.** At 80 by 24, start with these prices:

    Rice,Bay,2.06,1,kg
    Bus,Depot,1.01,1,trip
    Tuna,Dock,10.00,1,kg
    oops

Tuna waits at +25.00%. Press `r`, which covers the jump's name, change and prices. Append `Tuna,Dock,100.00,1,kg`, and wait two seconds. Press Escape, and `a` a fifth of a second later, meaning to accept the 10.00.

**The right answer.** `a` is refused, as it is just after a correction on the open screen, or after a larger window shows a jump. In NOTES.md, a decision "applies only to the prices that I saw" (rule 6), and is saved "only for a jump that I could read in full on the screen" (rule 9).

**What it did.** It said "Tuna, Dock: accepted", saved that verdict for 100.00, and moved the headline from +2.20% to +231.60%. The same happens with `r` and `a` typed together.

It can also decide another item. Append `Tuna,Dock,8.10,1,kg` and `Bus,Depot,10.10,1,trip` instead, and the same keys accept the bus fare, for +365.45%. The verdict can be reversed, if it's noticed.

### Bug 2. The shortest windows list no missing price
**Input.** At 60 by 15, start with `Rice,Bay,2.06,1,kg` and `Bus,Depot,1.01,1,trip`. That's the ticket's case 1.

**The right answer.** Tuna, Dock is listed. SPEC.md says that the most important missing prices are listed, README.md allows this size, and NOTES.md says that the lists take rows from the tree and the headline if the selected missing price needs them. There's a row to spare: once a jump waits at 80 by 15, a missing price is listed too.

**What it did.** The panel names nothing, and doesn't ask for a larger window. Moving down the list only changes "from Food" to "from Rice".

    ╭ Missing prices: 2 ─────────╮
    │Item, shop         Weight %…│
    │────────────────────────────│
    │Filled as +3.0% from Food   │
    ╰────────────────────────────╯

I saw it at 15 rows with 60, 73, 74, 80 and 130 columns, and at 16 rows with 60 and 73.

### For the owner to decide
Each of these follows README.md or NOTES.md, but could hurt.

1. **Should a header that's badly damaged also stop the lines below it?** After `Rice,Bay,2.06,1,kg`, send `product,store,size,cost,unit` and `Bus,Depot,1,1.15,trip`. The fare rose by 15%, but counts as a fall of 13.04%. The headline is -3.42% and not +7.80%. The month closes, and next month's basket has a fare of 1.00 for 1.15 trips. The only sign is "1 line rejected". A header with all five names does the same if it's written `"item", "shop", "size", "price", "unit"`, with spaces. It's also passed over if an extra column has an accent in Latin-1, such as `précédent`.
2. **Should a second `a` wait until the next jump has been seen?** With three jumps waiting, `aaa` typed at once accepts all three, so a double tap decides a jump that nobody has read.
3. **Should a rejected correction withdraw the earlier price?** After `Rice,Bay,2.30,1,kg` and `Rice,Bay,"2,03",1,kg`, the 2.30 still counts as collected. The line is shown as rejected.
4. **Should a batch that's sent twice undo a correction?** If 2.30 is corrected to 2.03, and the first batch is then appended again, 2.30 counts again with no warning.
5. **Should a line inside a quoted note be a price?** With a `note` column, a note of three lines whose second is `Bus,Depot,0.90,1,trip,` gives a collected fare of 0.90. The lines around it are shown as rejected.
6. **Are six decimals enough for weights "in any scale"?** Weights of 0.00001 and 0.00002 that both rise by 4% are carried as 0.00001 and 0.000021, with no warning. Weights that are shares of 1 in a large basket could be that small.

### What else I tried, and found right
- 300 generated islands against a model in exact fractions, with one decimal and two: the saved changes and points, and next month's weights and `months_filled`. Half had names with quotes, commas, control characters, byte-order marks and wide or combining letters.
- An exact tie made of thirds. Moves from 3 to 3.20, 2.90 and 2.90, and from 10 to 10.14, with equal weights, are exactly +0.35%, and show as +0.3%. That's within the billionth that the ticket settled.
- Odd numbers and options, the largest weights, changes and `months_filled`, UTF-16, bare carriage returns, and joined files with a byte-order mark.
- A price file that's cut short, emptied and put back, an emptied decisions file, links for every path, odd folders, closing twice, two screens deciding at once, and windows from 1 by 1 to 500 by 200.
- 100,000 jumps, verdicts or rejected lines, a million corrections, 50 levels of categories, and lines of a megabyte. No step took much over a second.
