# Reviews

## 2027-01-07, after rush orders

Tried, with the built command:
- 78,000 made-up weeks of 1 to 70 orders, with families, parts, caps, reruns and rush orders. A
  separate checker went through the wells, limits, sums and next week's request, and compared bills
  with the same week without its reruns. It found no fault in those, and nothing panicked.
- In those weeks, looking for an order that's deferred beside room that would hold it, or while one
  just like it runs. That found the bugs below, in about 1 in 1,000 weeks of 20 to 70 orders.
- Odd names, prices, dates and wells, repeated keys and ids, a file cut short, doubled or reached by
  a link, a full disk, and piping the command into itself. All were read rightly or refused.
- Weeks of 200 orders and 23,000 samples, short of plates, reagent or cap. The slowest took 4 s.

Below, results are on 2027-03-01, and there are no caps or families unless they're named. Each panel
has 96 wells with controls in A1 and H12, reagent for 1,000 wells, and costs 400.00 a plate and 3.00
a well. `87 xz` is an order of 87 samples that accepts x and z, listed in that sequence. The
sequence of panels and orders matters.

### Bug 1. A rerun or a rush order is deferred, while a new order just like it runs

There are 10 plates, and the panels are x, y, z and u. The orders are:
- Twelve reruns, due on 03-04: `87 xz`, `91 zx`, `45 xz`, `97 xy`, `11 uy`, `27 zx`, `24 xz`,
  `277 yx`, `14 xz`, `18 xz`, `52 zx` and `91 yx`.
- B, a rerun of `26 x`, due on 03-05.
- D, a new order of `68 zy`, due on 03-06.
- C, a new order of `26 x`, due on 03-31.

**Right answer:** B runs. SPEC.md puts reruns before new orders, and B fits in the very wells that C
gets. NOTES.md allows a search to miss room, but here the plan has the room and gives it to an order
that ranks lower. README.md also says that an order never waits while one just like it runs with a
later deadline.

**What it did:** B is deferred as `no_plates` and misses its deadline. D runs, and so does C, on x.

The same happens if the twelve and B are rush orders and not reruns, or have no mark at all. If they
are rush orders and B is due on 03-21, B is deferred with its mark, and runs once that's taken off.

### Bug 2. An order that may be split gets nothing, beside 85 empty wells on its panel

There are 6 plates, and the panels are x, y, z, u, v and w. The orders are:
- Twelve rush orders, due on 03-04: `54 zw`, `18 wu`, `78 zu`, `16 wz`, `1 yz`, `22 uw`, `10 zw`,
  `30 uw`, `24 zu`, `22 zw`, `162 uz` and `31 vu`.
- B, a rush order of `8 xy` with `may_split`, due on 03-05.
- C, an ordinary order of `8 yx`, due on 03-31.

**Right answer:** B runs on y. The ticket says that a rush order runs if it fits. It and NOTES.md
also say that an order with no part at its turn gets one if a gap opens afterward, ahead of later
deadlines.

**What it did:** B is deferred whole and misses its deadline, because "there isn't enough room left
on this week's plates". The plan's plate of y has C on it, 85 empty wells and ample reagent.

The same happens without `may_split`, and if the twelve and B are reruns or have no mark. If B lists
its panels as `yx`, every order runs.

### For the owner to decide

README.md, NOTES.md or the ticket allows each of these, but each could hurt a breeder.

1. **A rush order can double another breeder's bill.** Panel x has reagent for 96, and y costs 12.00
   a well. Cy's `80 xy` is due in 3 days, and Bo's `20 x` in 60. Cy pays 646.00, but 1,384.00 if Bo
   rushes, which costs Bo no fee.
2. **An order that could wait can pay for most of a rush order's plate.** Bo rushes 1 sample, and
   Cy's 10, due in 60 days, fill the gap. Bo pays 39.91 and Cy 399.09, where Cy's waiting price
   would be 87.18.
3. **Reruns that could wait make others miss their deadlines.** On one plate, a rerun of 90 that's
   due in 60 days runs, and a rush order of 10 that's due in 3 misses. A rushed rerun does the same
   to another rerun. Both are open questions in NOTES.md.
4. **New orders can use up the reagent that a deferred rerun is waiting for.** There's reagent for
   100, and a rerun of 100 needs 104. A new order of 90 runs, and leaves 8.
5. **A small cap can make an order late, when parts would have been in time.** Bo's cap is 50, and
   his 200 samples have `may_split` and are due in 28 days. Fifty is below the minimum fill, so
   nothing runs for four weeks, and the manager is told to "split it". Then 150 miss the deadline.
6. **A rest can be stranded.** A rush order of `200 xy` has `may_split`, and there's reagent for 130
   on x and 120 on y. Its part empties x, and its rest of 74 is `no_reagent` until more x arrives.
7. **The packer can defer an order that fits in the printed plan's empty wells.** There are 2 plates
   and reagent for 186. Three orders are due on 03-01, 03-02 and 03-03, with families of 25, of 56
   and 64, and of 10 and 16 offspring, each with two parents of its own. The third, of 30 samples,
   is `no_reagent` and misses its deadline. The plan leaves reagent for 31, and a plate with 36
   empty wells. README.md measures missed orders only for weeks with no families.
8. **Some names mislead.** The text map shows a sample named `.` as an empty well, `[ctl]` as a
   control and `a*` as a parent. The CSV passes on `=1+1`, which a spreadsheet would run.

## 2027-01-07, a second look

The program is unchanged since the review above, whose findings aren't repeated. Tried:
- Many like orders, changing one thing at a time: the plates, the panels accepted, the deadline and
  `may_split`. That found both bugs below.
- 30,000 small weeks with mixed plate shapes, up to three controls, minimum fills from 0 to 100 and
  zero prices, each carried forward for up to four weeks. No sample was lost or run twice, the CSV
  matched the JSON, and nothing panicked. The 10,000 with no rush order got the same plans as they
  did before rush orders were added.
- 40,000 more small weeks, looking for an order that's deferred beside empty wells that it could
  use. All of those could wait, and the twenty or so that I read follow NOTES.md.
- Orders built from a known packing. All 1,000 ran that had just the plates and reagent to give each
  family plates of its own. For the others, see item 2 below.
- One week through the library from another project, which gave the command's plan and next request.
  Files with a byte order mark or CRLF were read, and one in UTF-16 was refused.
- About 700 weeks of up to 300 orders of mixed sizes, for time. The slowest took 10 s.

The notation and defaults are as above, but reagent is for 100,000 wells unless it's given, and each
order has a customer of its own.

### Bug 1. With one more plate, 13 orders miss a deadline that they would have met

There are 3 plates. Panel x is as usual. Panel y has 16 rows and 24 columns, controls in A1 and P24,
and costs 900.00 a plate and 3.00 a well. There are 50 orders of `15 xy`, all due on 03-04.

**Right answer:** all 50 run, on two plates of y, for 4,062.00. README.md says that orders on their
last chance run if they fit, and this is the program's own plan when `max_plates` is 2. NOTES.md
allows a bounded search to miss room, but no owner would want a spare plate to cost a quarter of the
breeders their sowing.

**What it did:** 37 run, on two plates of x and one of y. The other 13 miss their deadlines, because
"there isn't enough room left on this week's plates".

| `max_plates` | 2 | 3 | 4 | 5 |
|-|-|-|-|-|
| Orders that run, of 50 | 50 | 37 | 43 | 50 |

The same happens if they're all reruns or rush orders. It starts at 38 orders. Of 76, which three
plates of y would hold, still only 37 run. With sizes drawn from 14 to 16, or from wider ranges, a
third plate did no harm in 200 weeks.

### Bug 2. A week of 300 orders that can wait and may be split takes three minutes

There are 70 plates, and panels x and y, each with reagent for 3,000. There are 300 orders that
accept `xy`, have `may_split` and are due on 03-21. Each is one family of 2 parents and 47
offspring, so there are 14,700 samples in all.

**Right answer:** a plan in seconds. The same week takes 9 s if the orders are due on 03-04, and
14 s without `may_split`. README.md gives 4 s for 2,000 orders, 27 s for 1,000 of which half can be
cut, and 7 s to cut 20,000 samples in families of this size when reagent is short.

**What it did:** it took 175 s, to run 116 orders whole and cut 2.

With 200 such orders it takes 85 s, and with 150 it takes 30 s. At 200 orders, families of 48
offspring take 90 s, of 50 or 60 about 27 s, and of 30 just 1 s.

### For the owner to decide

README.md allows both of these, as misses of a bounded search.

1. **A week can cost half as much again as it needs to.** There are 9 plates. Panel x costs 100.00 a
   plate and 12.00 a well, and y costs 600.00 and 1.00. Thirty-seven orders of `5 xy` are due on
   03-04. The plan puts 19 on x and costs 2,080.00, where all on y would cost 1,389.00. With 25
   orders of `7 xy`, it's 1,825.00 against 1,379.00. README.md's figures are at most 10% over with
   60 orders, and nothing with 30.
2. **The manager can be told that an order wouldn't fit "even alone", when it would.** There are 2
   plates, and one order with families of 8, 18, 62, 23, 12 and 53 offspring, each with two parents
   of its own. The first three fill one plate and the last three the other. It's deferred as
   `too_large` and misses its deadline. Of 600 orders whose families exactly fill the week's 1 to 6
   plates, 160 were deferred.
