# Reviews

## 2027-01-07, after rush orders

Tried, with the built command:
- 78,000 made-up weeks of 1 to 70 orders, with families, parts, caps, reruns and rush orders. A
  separate checker went through the wells, limits, sums and next week's request, and compared bills
  with the same week without its reruns. It found no fault in those, and nothing panicked.
- In those weeks, looking for an order that's deferred beside room that would hold it, or while one
  just like it runs. That found the bugs below, in about 1 in 1,000 weeks of 20 to 70 orders.
- Odd names, prices, dates and wells, repeated keys and ids, a file cut short, doubled or reached by
  a link, a full disk, and piping the command into itself. All were read rightly or refused.
- Weeks of 200 orders and 23,000 samples, short of plates, reagent or cap. The slowest took 4 s.

Below, results are on 2027-03-01, and there are no caps or families unless they're named. Each panel
has 96 wells with controls in A1 and H12, reagent for 1,000 wells, and costs 400.00 a plate and 3.00
a well. `87 xz` is an order of 87 samples that accepts x and z, listed in that sequence. The
sequence of panels and orders matters.

### Bug 1. A rerun or a rush order is deferred, while a new order just like it runs

There are 10 plates, and the panels are x, y, z and u. The orders are:
- Twelve reruns, due on 03-04: `87 xz`, `91 zx`, `45 xz`, `97 xy`, `11 uy`, `27 zx`, `24 xz`,
  `277 yx`, `14 xz`, `18 xz`, `52 zx` and `91 yx`.
- B, a rerun of `26 x`, due on 03-05.
- D, a new order of `68 zy`, due on 03-06.
- C, a new order of `26 x`, due on 03-31.

**Right answer:** B runs. SPEC.md puts reruns before new orders, and B fits in the very wells that C
gets. NOTES.md allows a search to miss room, but here the plan has the room and gives it to an order
that ranks lower. README.md also says that an order never waits while one just like it runs with a
later deadline.

**What it did:** B is deferred as `no_plates` and misses its deadline. D runs, and so does C, on x.

The same happens if the twelve and B are rush orders and not reruns, or have no mark at all. If they
are rush orders and B is due on 03-21, B is deferred with its mark, and runs once that's taken off.

### Bug 2. An order that may be split gets nothing, beside 85 empty wells on its panel

There are 6 plates, and the panels are x, y, z, u, v and w. The orders are:
- Twelve rush orders, due on 03-04: `54 zw`, `18 wu`, `78 zu`, `16 wz`, `1 yz`, `22 uw`, `10 zw`,
  `30 uw`, `24 zu`, `22 zw`, `162 uz` and `31 vu`.
- B, a rush order of `8 xy` with `may_split`, due on 03-05.
- C, an ordinary order of `8 yx`, due on 03-31.

**Right answer:** B runs on y. The ticket says that a rush order runs if it fits. It and NOTES.md
also say that an order with no part at its turn gets one if a gap opens afterward, ahead of later
deadlines.

**What it did:** B is deferred whole and misses its deadline, because "there isn't enough room left
on this week's plates". The plan's plate of y has C on it, 85 empty wells and ample reagent.

The same happens without `may_split`, and if the twelve and B are reruns or have no mark. If B lists
its panels as `yx`, every order runs.

### For the owner to decide

README.md, NOTES.md or the ticket allows each of these, but each could hurt a breeder.

1. **A rush order can double another breeder's bill.** Panel x has reagent for 96, and y costs 12.00
   a well. Cy's `80 xy` is due in 3 days, and Bo's `20 x` in 60. Cy pays 646.00, but 1,384.00 if Bo
   rushes, which costs Bo no fee.
2. **An order that could wait can pay for most of a rush order's plate.** Bo rushes 1 sample, and
   Cy's 10, due in 60 days, fill the gap. Bo pays 39.91 and Cy 399.09, where Cy's waiting price
   would be 87.18.
3. **Reruns that could wait make others miss their deadlines.** On one plate, a rerun of 90 that's
   due in 60 days runs, and a rush order of 10 that's due in 3 misses. A rushed rerun does the same
   to another rerun. Both are open questions in NOTES.md.
4. **New orders can use up the reagent that a deferred rerun is waiting for.** There's reagent for
   100, and a rerun of 100 needs 104. A new order of 90 runs, and leaves 8.
5. **A small cap can make an order late, when parts would have been in time.** Bo's cap is 50, and
   his 200 samples have `may_split` and are due in 28 days. Fifty is below the minimum fill, so
   nothing runs for four weeks, and the manager is told to "split it". Then 150 miss the deadline.
6. **A rest can be stranded.** A rush order of `200 xy` has `may_split`, and there's reagent for 130
   on x and 120 on y. Its part empties x, and its rest of 74 is `no_reagent` until more x arrives.
7. **The packer can defer an order that fits in the printed plan's empty wells.** There are 2 plates
   and reagent for 186. Three orders are due on 03-01, 03-02 and 03-03, with families of 25, of 56
   and 64, and of 10 and 16 offspring, each with two parents of its own. The third, of 30 samples,
   is `no_reagent` and misses its deadline. The plan leaves reagent for 31, and a plate with 36
   empty wells. README.md measures missed orders only for weeks with no families.
8. **Some names mislead.** The text map shows a sample named `.` as an empty well, `[ctl]` as a
   control and `a*` as a parent. The CSV passes on `=1+1`, which a spreadsheet would run.
