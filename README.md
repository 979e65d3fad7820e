# Wells on the Genotyping Plate

A library, and a command called `wells`, that plans one week of a crop testing lab's plates. From
the orders, panels, deadlines, reagent stocks and customer caps, it picks the panels to run, packs
the orders onto plates, and gives the plate maps, the deferred orders and each customer's bill.

## Running it

    stet build src/wells/main.stet -o tmp/wells
    tmp/wells examples/week.json                  # orders, bills and plate maps, for people
    tmp/wells examples/week.json --format csv     # a row for each well, for a robot
    tmp/wells --format json < examples/week.json  # the whole plan
    tmp/wells examples/week.json --format next    # next week's request

It exits with 1 for a faulty request, 2 for a wrong option or a file that can't be read, and 3 if
output was lost. Deferring orders is no failure.

In another Stet project, run `stet add DIR lab/wells` with this folder as DIR, and write
`import lab/wells`. Then call `wells.plan_week` with a [Request](src/request.stet), and get a
[Plan](src/plan.stet), as [examples/from_code.stet](examples/from_code.stet) does.
`wells.next_request` gives next week's request, and [wells.stet](wells.stet) lists all that a caller can use.

## The request

```json
{
  "results_date": "2027-03-01",
  "max_plates": 2,
  "panels": [
    {"name": "wheat-2k", "controls": ["A1", "H12"], "reagent_wells": 400,
     "plate_cost": 420.00, "well_cost": 3.50}
  ],
  "customers": [{"name": "Hill Farm", "max_samples": 80}],
  "orders": [
    {"id": "H-1", "customer": "Hill Farm", "panels": ["wheat-2k"], "deadline": "2027-03-05",
     "families": [{"parents": ["Avon", "Brue"], "offspring": ["AB1", "AB2"]}],
     "samples": ["check-1"]}
  ]
}
```

| Field | Meaning |
|-|-|
| `results_date` | When this week's results reach the breeders. Next week's come 7 days later. |
| `max_plates` | How many plates the lab can run this week. |
| panel `rows`, `columns` | The plate's shape: 8 by 12 unless given, and at most 32 by 48. |
| panel `controls` | The wells kept for controls on each of its plates. |
| panel `reagent_wells` | How many wells the stock can fill, counting controls and repeated parents. |
| panel `plate_cost`, `well_cost` | The cost of a plate however empty, and of each filled well. |
| panel `min_fill_percent` | How full a plate should be, unless an order can't wait: 75 unless given. |
| customer `max_samples` | The cap on their new samples this week. There's none unless given. |
| order `panels` | The panels that would do. Orders that have one in common can share a plate. |
| order `deadline` | The last day on which results are in time for sowing. |
| order `is_rerun` | True if it repeats work that the lab failed at. |
| order `families`, `samples` | Parents with their offspring, and samples with no family. |

## How it decides

An order runs in full on one panel, or is deferred with a reason. Orders are considered in this
sequence, and within each group by deadline and then as listed:

1. Reruns, ranked among themselves as the three groups below are.
2. Orders for which next week would be too late.
3. Orders that will be late anyway.
4. Orders that can wait.

The first three run if they fit the plates, reagent and cap, however empty the plate. One that can
wait must also fill a gap or, alone or with others, bring the minimum fill for the plates it adds.
If it's passed over, it gets another turn before a later deadline takes room on one of its panels.

The search for an order's company goes as far as two plates beyond those that the order needs by
itself. It tries no extra plate, then one and then two, on one of the order's panels at a time. Each
try takes the other orders that can wait in the sequence above, skips those that don't fit, and
stops when the minimum fill is reached. It tries no other combinations. So where a plate holds 94
samples and needs 71, four orders of 70 run on three plates, but orders that would only reach the
minimum on a third extra plate all wait.

The chosen orders go on the cheapest panels that can be found. A family is split when none of the
plates has room for all of it, and its parents are then repeated on each plate that it spans.

Packing starts with the fewest plates that could hold the samples. It takes the largest order first,
and within an order the largest family. A family goes on the plate that takes the most of its
offspring, then on the one that lacks the fewest of its parents, and then on the fullest. Samples
with no family fill the gaps. If plates had to be added, it's tried again with those from the start.
If the repeated parents then take more reagent than there is, it's tried with one more plate at a
time.

The cost of each panel's plates, with their controls, repeats and empty wells, is shared by number
of samples. The lab pays the reruns' share, and more if need be, so that the new orders beside a
rerun pay no more in all than they would have cost on that panel without it.

A rerun can also raise a bill from another panel, or by displacing an order. So when one is run, the
lab gives a rebate that brings each bill down to the lower of these:
- What the customer would be billed if the same new orders were run with no reruns.
- What they'd be billed if the week were planned again with no reruns. If that runs other orders of
  theirs, those come off this figure, and any that it doesn't run are added as priced in the first,
  or at their waiting price if that's lower.

An order that can wait has a *waiting price* on the panel that it runs on, unless that panel's
minimum fill is 0. It's the cost of one plate with its controls and just the samples of the minimum
fill, multiplied by the order's samples, divided by those of the minimum fill, and rounded down to
the cent.

A bill's lines keep their amounts from before the rebate, and its total is the lines less its
`rebate`, which is 0.00 if there's none. In the text, a bill that has one reads like
`12 on x (279.60), less 174.99 for reruns`.

Packing, the choice of panels and the gathering of company for an order are bounded searches. They
may miss a cheaper plan, or a way to fit one more order, most of all in a large week. These were
measured once against exact searches, on made-up weeks with no families:
- With 60 pressing orders and scarce plates, 10 weeks in 100 deferred an order that could have
  fitted, and 17 more cost up to 10% over the lowest. With 30 orders, none did either.
- With up to 9 orders that can wait, 3 weeks in 1,000 left some waiting that could have filled a
  plate.

On made-up weeks, 100 orders on 40 plates took 0.1 s, and 2,000 orders on 845 plates took 4 s. A
week with reruns is planned twice, on two cores at once, so it takes twice as long on a machine that
has only one.

## Next week's request

`--format next` prints it, as JSON that the command accepts as it stands. The results date is 7 days
later, and each panel's reagent is less the wells that were filled, counting controls and repeated
parents. The orders are the deferred ones, in the request's sequence. Everything else is as given,
including the caps.

## What's proved, checked and tested

The proofs are about plans that are returned. That the planner doesn't panic is only tested.

**Proved**
- *Wells.* A well holds at most one sample, and adding a sample never replaces what's in a well. A
  plate's control wells never hold a sample.
- *Families.* An offspring is on a plate with the parents that it was put there with. That those are
  the parents in the order is checked on every call.
- *Reruns.* Reruns are decided before any new order is chosen, and none is added or dropped after
  that. A rerun is scheduled unless some of the other scheduled reruns, with no new order
  beside them, can be placed so that it fits on none of its panels. That the search found the best
  places for them is only tested.
- *What fits* is what the packer says. It's proved to give samples with no family one well each, on
  the fewest plates, and to refuse only a family whose parents would fill a plate. How well it packs
  families is only tested.
- *Bills.* The bills and the lab's share add up to the total, and each bill is the sum of its lines
  less its rebate. Each customer's bill has a line for just the panels that their new samples are
  on, with the right count. A line is never a cent or more above those samples' part of the panel's
  cost. If no rerun is on that panel, it's never a cent or more below it either.
- *Beside a rerun,* a line is the lower of its part of the panel's cost and its part of what the
  panel's new orders would cost there without the reruns, to within two cents.
- *Rebates.* A rebate changes no line, is never negative or more than the lines, and is 0.00 unless
  a rerun is run. When one is, a bill is no more than it would be for an arrangement of just the new
  orders that run. If the customer's orders are also in the week that's planned again with no
  reruns, it's no more than their bill there. If both weeks run the same orders of theirs, the
  rebate is no larger than that takes.
- *Waiting prices.* An order that runs only because of the reruns adds no more than its waiting
  price to the customer's bill in the week that's planned again. If it has no waiting price, it adds
  no more than its price in the arrangement of just the new orders.

For rebates, these are only tested: that the first arrangement is the cheapest, an order's price in
it, that the second is the plan which a request with no reruns gets, and a rebate's exact size when
an order runs in only one of the two weeks.

These proofs start from the checked request. It's proved to keep each order's id and whether it's a
rerun. That it has the right customers, sample counts and prices for them is checked by the audit.
Which orders can wait, and how many samples make a minimum fill, are only tested.

**Checked on every call.** A separate audit compares the finished plan with the request, and panics
rather than return one that breaks any of these:
- Each order is either deferred, or has all its samples, with their parents, on a panel that it
  asked for. Each plate has its panel's shape and controls.
- The plates, the reagent and the caps are within their limits, and the total is what the plates
  cost.
- Each bill is for its customer's new samples, as counted in the wells, and everything adds up. No
  line is a cent above its part of the panel's cost, and the reruns' part is never charged. No
  rebate is negative or more than its bill's lines.
- If no rerun is run, no line is a cent below its part, and the lab pays nothing. If one is, the
  audit doesn't know what the rebates should be, and only checks that no bill is less than the
  samples would cost on the cheapest full plate.

**Only tested**
- The same reruns are run as if there were no new orders, and panels that no order asks for change
  nothing.
- An order on its own runs if the lab could give each of its families plates of their own.
- An order never waits while one just like it runs with a later deadline.
- A rerun on a panel of its own changes no bill, if there are plates to spare.
- Against a plain planner, on generated weeks of up to 30 orders with families: the plates used and
  the parents repeated, and, where at most seven orders have a choice of panels, the pressing orders
  chosen and the cost. Where none has a choice, every bill matches to the cent, also in quiet weeks
  with small reruns. The plain planner packs by the same rule as the real one.
- Against every possible arrangement, on 400 fixed weeks of up to 30 pressing orders with no
  families: the same orders run in all of them, and the cost is the lowest in all but one.
- Against every possible packing, on 4,096 orders of three small families: the packer uses 45 more
  plates in all than the best packings do.
- How far the search for company goes, on every week of up to seven like orders of up to 25 samples,
  on ten-sample plates with four minimum fills.
- The minimum fill and the reasons for deferring, by examples and a few general rules. No model says
  which of a mix of orders that can wait should run, so the totals of 400 fixed weeks are recorded
  instead.
- Refusing faulty requests, the text, JSON and CSV output, and using the library from another
  project.
