# Wells on the Genotyping Plate

Plant breeders need genetic results before they choose what to sow. A crop testing lab runs their
samples on *plates*, which are trays of wells, and it can only run so many in a week. Each plate is
for one test *panel*, and each filled well uses some of that panel's reagent.

This library, and its command `wells`, plans one such week for the lab's manager. It decides which
orders run, puts each sample in a well on a plate with its parents, and shares the cost among the
customers. *Reruns* of work that the lab failed at go first, and the lab pays for them. An order
with time to spare may wait for a fuller plate.

## Planning a week

Build the command with `stet build src/wells/main.stet -o tmp/wells`, in this folder. Then describe
the week in a JSON file, which is called the *request*. This one has a single small plate, and two
orders that don't both fit on it:

```console
$ cat examples/small_week.json
{
  "results_date": "2027-03-01",
  "max_plates": 1,
  "panels": [
    {"name": "wheat", "rows": 3, "columns": 4, "controls": ["A1", "C4"],
     "reagent_wells": 50, "plate_cost": 100.00, "well_cost": 2.00}
  ],
  "customers": [{"name": "Hill Farm"}, {"name": "Vale Cereals"}],
  "orders": [
    {"id": "H-1", "customer": "Hill Farm", "panels": ["wheat"], "deadline": "2027-03-05",
     "families": [{"parents": ["Avon", "Brue"], "offspring": ["AB1", "AB2", "AB3", "AB4"]}]},
    {"id": "V-1", "customer": "Vale Cereals", "panels": ["wheat"], "deadline": "2027-03-12",
     "samples": ["V1", "V2", "V3", "V4", "V5", "V6"], "may_split": true}
  ]
}
$ tmp/wells examples/small_week.json
Results on 2027-03-01: 1 plate, costing 124.00

Running     Customer      Samples  Deadline    Panel
H-1         Hill Farm           6  2027-03-05  wheat
V-1 (part)  Vale Cereals        4  2027-03-12  wheat

Deferred    Customer      Samples  Deadline    Because
V-1 (rest)  Vale Cereals        2  2027-03-12  only part of it runs this week

Paid by       Share  For
Hill Farm     74.40  6 on wheat (74.40)
Vale Cereals  49.60  4 on wheat (49.60)

Plate 1: wheat, 0 wells empty
   1      2    3    4
A  [ctl]  AB1  AB4  V3
B  Avon*  AB2  V1   V4
C  Brue*  AB3  V2   [ctl]
Down each column: H-1 in B1-A3, V-1 in B3-B4 (* is a parent)
```

Hill Farm's order goes first, since next week would be too late for it. Vale Cereals agreed to
results in parts, so four of its samples fill the gap. [examples/week.json](examples/week.json) is a
larger week, on plates of 96 wells.

Add `--format csv` to get a row for each well, as a robot takes them, or `--format json` to get the
whole plan. With no file, the command reads standard input. It exits with 1 for a faulty request, 2
for a wrong option or a file that can't be read, and 3 if output was lost. Deferring orders is no
failure.

## Carrying it forward

The program saves nothing. Instead, `--format next` prints next week's request, with the orders and
the reagent that are left. Keep that file, add any new orders and deliveries of reagent to it, and
plan it in the same way:

```console
$ tmp/wells examples/small_week.json --format next > tmp/next_week.json
$ tmp/wells tmp/next_week.json | head -n 4
Results on 2027-03-08: 1 plate, costing 108.00

Running  Customer      Samples  Deadline    Panel
V-1      Vale Cereals        2  2027-03-12  wheat
```

## Calling the library

In another Stet project, run `stet add DIR lab/wells` with this folder as DIR, and write
`import lab/wells`. Then call `wells.plan_week` with a [Request](src/request.stet) to get a
[Plan](src/plan.stet), as [examples/from_code.stet](examples/from_code.stet) does.
`wells.next_request` gives next week's request, and [wells.stet](wells.stet) lists all that a caller
can use.

## What you can rely on

These things are **proved** of every plan that's returned:
- A well holds at most one sample, and a control well never holds one.
- Reruns have their turns before any new order, and none that's chosen then is dropped or cut later.
- An order is only cut if its breeder agreed.
- A rush order is never deferred with the reason that it can wait for a fuller plate.
- The bills and the lab's share add up to the week's total, to the cent.
- Next week's request has just the offspring and samples with no family that didn't run.

An audit also **checks every plan** against its request. It sees that offspring are with their own
parents on a panel that was asked for, and that the plates, reagent and caps are within their
limits. The program stops rather than return a plan that fails it.

It's **only tested** that a sound request gets a plan at all, that the plan is cheap and well
packed, and that the right orders wait. The searches are bounded, so in a crowded week even a rerun
can be deferred although some arrangement would hold it. [The last section](#proofs-and-tests) says
exactly what's covered.

## The exact rules

[NOTES.md](NOTES.md) has the rules that must always hold, and some finer points.

### The request

| Field | Meaning |
|-|-|
| `results_date` | When this week's results reach the breeders. Next week's come 7 days later. |
| `max_plates` | How many plates the lab can run this week. |
| panel `rows`, `columns` | The plate's shape: 8 by 12 unless given, and at most 32 by 48. |
| panel `controls` | The wells kept for controls on each of its plates. |
| panel `reagent_wells` | How many wells the stock can fill, counting controls and repeated parents. |
| panel `plate_cost`, `well_cost` | The cost of a plate however empty, and of each filled well. |
| panel `min_fill_percent` | How full a plate should be, unless an order can't wait: 75 unless given. |
| customer `max_samples` | The cap on their new samples this week. There's none unless given. |
| order `panels` | The panels that would do. Orders that have one in common can share a plate. |
| order `deadline` | The last day on which results are in time for sowing. |
| order `is_rerun` | True if it repeats work that the lab failed at. |
| order `is_rush` | True if its breeder needs results now, whatever the deadline. It's false unless given. |
| order `may_split` | True if its breeder agrees to results in parts. It's false unless given. |
| order `families`, `samples` | Parents with their offspring, and samples with no family. |

The output has names exactly as they're given, so some can mislead. In the text's plate map, a
sample named `.` looks like an empty well, `[ctl]` like a control, and `a*` like a parent named `a`.
A spreadsheet that opens the CSV would run a name that starts with `=`.

### Turns

An order runs in full on one panel, or is deferred with a reason, unless it may be run in
[parts](#parts). Orders have their turns in this sequence, and within each group by deadline and
then as listed:

1. Reruns, with those that are rushed in front.
2. Rush orders, even if others then miss their deadlines.
3. Orders for which next week would be too late.
4. Orders that will be late anyway.
5. Orders that can't wait only because of a [small cap](#small-caps).
6. Orders that can wait.

Reruns and rush orders are ranked among themselves by their dates alone, as groups 3, 4 and 6 are,
whatever their caps. The dates alone also say whether an order or its rest misses its deadline.

Orders in the first five groups *can't wait*. They run if they fit the plates, reagent and cap,
however empty the plate. The search for room is bounded, but such an order can rely on two things:
- It runs if it and those chosen ahead of it would fit with all that have a choice together on one
  panel.
- It's never deferred whole if it, or a part that it allows, would fit the finished plan with the
  lower-ranked new orders taken out and the others left on their panels. If such room turns up
  after its turn, it takes the room, and those new orders have their turns again. With families,
  fitting means that the packer finds a way.

An order that can wait must also fill a gap or, alone or with others, bring the minimum fill for the
plates that it adds. If it's passed over, it gets another turn before a later deadline takes room on
one of its panels.

The search for an order's company goes as far as two plates beyond those that the order needs by
itself. It tries no extra plate, then one and then two, on one of the order's panels at a time. Each
try takes the other orders that can wait in the sequence above, skips those that don't fit, and
stops when the minimum fill is reached. It tries no other combinations. So where a plate holds 94
samples and needs 71, four orders of 70 run on three plates, but orders that would only reach the
minimum on a third extra plate all wait. If more than 50 orders can wait, it also skips any that has
more samples than the panel has reagent left, although repacking might have saved enough repeats.

A rush order, or one under a small cap, is cut and billed like any other that can't wait, with no
fee and no waiting price. Each scheduled and deferred entry has `is_rush`. The text calls a rush
order `B (rush)`, `B (rush, part)`, `B (rush, rest)` or `R (rerun, rush)`.

### Packing

The chosen orders go on the cheapest panels that a bounded search finds, and in a large week it may
miss a cheaper plan. A family is split when none of the plates has room for all of it, and its
parents are then repeated on each plate that it spans.

Packing starts with the fewest plates that could hold the samples. It takes the largest order first,
and within an order the largest family. A family goes on the plate that takes the most of its
offspring, then on the one that lacks the fewest of its parents, and then on the fullest. Samples
with no family fill the gaps. If plates had to be added, it's tried again with those from the start.
If the repeated parents then take more reagent than there is, it's tried with one more plate at a
time.

If that's still over the lab's plates or the panel's reagent, every packing on two plates is
considered, provided that only one of the panel's orders has families, and it has at most six. So a
week's only order, if it can't wait and has up to six families, runs whenever some packing holds it
on two plates within the limits. With more families or more plates, packing may miss, and an order
can be `too_large` although it would fit.

### Bills

The cost of each panel's plates, with their controls, repeats and empty wells, is shared by number
of samples. The lab pays the reruns' share, and more if need be, so that the new orders beside a
rerun pay no more in all than they would have cost on that panel without it.

A rerun can also raise a bill from another panel, or by displacing an order. So when one is run, the
lab gives a rebate that brings each bill down to the lower of these:
- What the customer would be billed if the same new orders and parts were run with no reruns.
- What they'd be billed if the week were planned again with no reruns. Samples of theirs that only
  run in that week come off this figure, at their share of their order's price there. Any that only
  run in the real week are added at their share of its price in the first figure, or at their
  waiting price if that's lower. Each amount is rounded down to the cent.

An order that can wait has a *waiting price* on the panel that it runs on, unless that panel's
minimum fill is 0. It's the cost of one plate with its controls and just the samples of the minimum
fill, multiplied by the samples that are added, divided by those of the minimum fill, and rounded
down to the cent.

A bill's lines keep their amounts from before the rebate, and its total is the lines less its
`rebate`, which is 0.00 if there's none. In the text, a bill that has one reads like
`12 on x (279.60), less 174.99 for reruns`.

### Parts

An order with `may_split` that doesn't fit whole at its turn gets the largest part that fits the
plates, reagent and cap, on whichever of its panels takes the most. A part is the start of the order
as listed: the offspring, family by family, and then the samples with no family. It has the parents
of those offspring, and counts as an order of its own for caps, the minimum fill and bills.

A new order that can wait gets the largest part that also fills a gap or, with no company, brings
the minimum fill for the plates that it adds. If there's no such part, the order is deferred whole,
for the reason that it would have had anyway. One that fits whole at its turn isn't cut that week,
even if it waits and later orders take its room.

An order that's cut is both scheduled and deferred, with `is_part` true and its own count of samples
in each entry. The rest's reason is `partly_run`. The text calls them `B (part)` and `B (rest)`.

The search for a part is bounded, so it may miss a larger one:
- It gives up if the smallest part doesn't fit. An order that can't wait then has every size tried,
  with the other orders left on their panels.
- Otherwise it halves the range of sizes. The packer can fit a larger part where it failed with a
  smaller one, so it then goes on upward until 24 in a row have failed, or two in a row once the
  part has 2,000 offspring and other samples.
- If that part is too small for its plates, the same search is made among the smaller sizes that
  just reach the minimum fill for some number of plates, and then upward from the last that will do.
- If more than 50 orders can wait, one of them only gets a part if its smallest would do, or one
  that just reaches a minimum fill.

### Small caps

A new order with `may_split` can't wait if the largest parts within its customer's cap, one on each
later results date up to and including its deadline, wouldn't finish it. Parents count again in each
part. So under a cap of 50, an order of 200 samples can wait with four later weeks, but not with
three.

Only that order and that cap are counted. The customer's other orders aren't, and nor are the later
weeks' plates and reagent, so two orders that share a cap can still wait too long.

### Next week's request

The results date is 7 days later, and each panel's reagent is less the wells that were filled,
counting controls and repeated parents. The orders are the deferred ones and the rests, in the
request's sequence. A rest has the offspring and other samples that didn't run, with the parents of
those offspring. It accepts only the panel that its part ran on, and can be cut again. Everything
else is as given, including the caps and rush marks.

### Speed

On made-up weeks, 100 orders on 40 plates took under 0.1 s, and 2,000 orders on 850 plates took 4 s.
Cutting an order of 20,000 samples took under a second. Weeks of 300 orders that could all be cut,
on 70 plates and short of reagent, took up to 3 s. A week with reruns is planned twice, on two cores
at once, so it takes twice as long on a machine that has only one.

## Proofs and tests

`stet prove` checks the proofs, and `stet test --scripts` runs the tests.

### Proved

- *Wells.* A well holds at most one sample, and adding a sample never replaces what's in a well. A
  plate's control wells never hold a sample.
- *Families.* An offspring is on a plate with the parents that it was put there with. That those are
  the parents in the order is checked on every call.
- *Reruns* have their turns before any new order is chosen, and none that's chosen then is dropped
  or cut after that. A rerun is only cut or deferred if it doesn't fit whole by itself, or beside
  other reruns that run. That's proved for some choice of their panels, which may not be the best
  one. That it then gets its largest part is only tested. Each time that one is cut, the others are
  checked to still fit the lab's limits.
- *Room.* If a rerun or an order that can't wait is deferred whole, then all of it is over its cap
  or fits on none of its panels, even with the lower-ranked new orders taken out of the finished
  plan and the others left on their panels. That no part of it fits either is only tested, and so
  are which orders can wait and which rank lower.
- *Parts.* An order is only cut if it has `may_split`.
- *Rush orders.* A rush order is never deferred with the reason that it can wait for a fuller plate.
  It's ahead of every unrushed order in its queue, which is that of the new orders or of the reruns.
  That the planner follows the queue is only tested. Next week's request keeps the mark, and gives
  it to no other order.
- *Next week's request* has each of an order's offspring and samples with no family that isn't in
  one of this week's wells, and no others. Each panel's reagent there and its filled wells add up to
  this week's reagent. A rest's parents and panel, and the other fields, are only tested.
- *What fits* is what the packer says. If a panel's orders have no families, each sample takes one
  well, on the fewest plates. The packer only refuses a family whose parents would fill a plate. How
  well it packs a panel that has any family is only tested.
- *Bills.* The bills and the lab's share add up to the total. That the total is what the plates cost
  is checked on every call. Each bill is the sum of its lines less its rebate, and has a line for
  just the panels that the customer's new samples are on, with the right count. A line is within a
  cent of those samples' part of the panel's cost, or may be less if a rerun is on that panel.
- *Beside a rerun,* a line is the lower of its part of the panel's cost and its part of what the
  panel's new orders would cost there without the reruns, to within two cents.
- *Rebates.* A rebate changes no line, is never negative or more than the lines, and is 0.00 unless
  a rerun is run. When one is:
  - Your bill is no more than if the same new orders and parts were arranged with no reruns.
  - Nor is it more than in the week that's planned again with no reruns, if all of your samples
    that run would run there too.
  - If you have just as much of each order run in both weeks, the rebate is no larger than those two
    limits need.
- *Waiting prices.* Samples that run only because of the reruns add no more than their waiting price
  to your bill in the week that's planned again. If they have no waiting price, as in a rush order,
  they add no more than their share of their order's price when the same new orders are arranged
  with no reruns.

For rebates, these are only tested:
- That the same new orders are arranged as cheaply as can be found, and each one's price there.
- That the week that's planned again is the plan which a request with no reruns gets.
- A rebate's exact size, when more of an order runs in one of the two weeks than in the other.

These proofs start from the request as the planner has read it. That's proved to keep each order's
id, whether it's a rerun or a rush order, and whether it may be split. Its customers, sample counts
and prices are checked by the audit. These are only tested: that it has all of each order's panels
and all of the reagent, which deadlines and caps let an order wait, and how many samples make a
minimum fill. The proofs tell orders apart by their ids, and refusing a repeated id is only tested
too.

### Checked on every call

A separate audit compares the finished plan with the request, and panics rather than return one that
breaks any of these:
- Each order is either deferred, or has all its samples, with their parents, on a panel that it
  asked for. If it may be split, it can instead have just the start of them there, and a rest that's
  deferred. Each plate has its panel's shape and controls.
- The plates, the reagent and the caps are within their limits, and the total is what the plates
  cost.
- Each bill is for its customer's new samples, as counted in the wells, and everything adds up. No
  line is a cent above its part of the panel's cost, and the reruns' part is never charged. No
  rebate is negative or more than its bill's lines.
- If no rerun is run, no line is a cent below its part, and the lab pays nothing. If one is, the
  audit doesn't know what the rebates should be, and only checks that no bill is less than the
  samples would cost on the cheapest full plate.

### Only tested

- Every rerun that would run if there were no new orders still runs, at the same size. Panels that
  no order asks for change nothing.
- An order that can't wait runs if it would fit with all that have a choice on one panel.
- An order with `may_split` that's alone in a lab with room to spare never misses a deadline by
  waiting for a fuller plate, however small its cap.
- An order on its own runs if the lab could give each of its families plates of their own, or if it
  has up to six and two plates could hold it.
- An order that can't be split never waits while one just like it runs with a later deadline. That's
  tested on up to ten orders that can wait, and may fail for such orders in a crowded week.
- A rerun on a panel of its own changes no bill, if there are plates to spare.
- A slow, plain planner gives the same plates and repeated parents, on generated weeks of up to 30
  orders with families. Where at most seven orders have a choice of panels, it chooses the same
  orders among those that can't wait, at the same cost. Where none has a choice, every bill matches
  to the cent, also with small reruns and with parts. It packs by the same rule as the real one.
- Trying every size of part gives the same parts, on 1,040 fixed weeks of orders that can't wait,
  and on 100 with one order that can.
- Rush orders get the places and parts that the plain planner gives them, on 500 fixed weeks. On
  generated weeks, they get the plates and bills that a deadline on the results date would.
- Over five weeks of carrying a request forward, each sample has run once or is still asked for, and
  all of an order's parts are on one panel.
- Trying every arrangement runs the same orders, on 400 fixed weeks of up to 30 orders that can't
  wait and have no families. The planner's cost is the lowest in all but one.
- On 4,096 orders of three small families, the packer uses 45 more plates in all than the best
  packings do.
- The search for company goes as far as it should, on every week of up to seven like orders of up to
  25 samples, on ten-sample plates with four minimum fills.
- The minimum fill and the reasons for deferring are tested by examples and a few general rules. No
  model says which of a mix of orders that can wait should run, so the totals of 400 fixed weeks are
  recorded instead.
- Examples test the refusal of faulty requests, the text, JSON and CSV output, the commands on this
  page, and using the library from another project.
