# Wells on the Genotyping Plate

A library, and a command called `wells`, that plans one week of a crop testing lab's plates. From
the orders, panels, deadlines, reagent stocks and customer caps, it picks the panels to run, packs
the orders onto plates, and gives the plate maps, the deferred orders and each customer's bill.

## Running it

    stet build -o tmp/wells
    tmp/wells examples/week.json                  # orders, bills and plate maps, for people
    tmp/wells examples/week.json --format csv     # a row for each well, for a robot
    tmp/wells --format json < examples/week.json  # the whole plan

It exits with 1 for a faulty request, 2 for a wrong option or a file that can't be read, and 3 if
output was lost. Deferring orders is no failure.

From Stet, call `planner.plan_week` with a [Request](src/request.stet), and get a
[Plan](src/plan.stet). [examples/from_code.stet](examples/from_code.stet) does that.

## The request

```json
{
  "results_date": "2027-03-01",
  "max_plates": 2,
  "panels": [
    {"name": "wheat-2k", "controls": ["A1", "H12"], "reagent_wells": 400,
     "plate_cost": 420.00, "well_cost": 3.50}
  ],
  "customers": [{"name": "Hill Farm", "max_samples": 80}],
  "orders": [
    {"id": "H-1", "customer": "Hill Farm", "panels": ["wheat-2k"], "deadline": "2027-03-05",
     "families": [{"parents": ["Avon", "Brue"], "offspring": ["AB1", "AB2"]}],
     "samples": ["check-1"]}
  ]
}
```

| Field | Meaning |
|-|-|
| `results_date` | When this week's results reach the breeders. Next week's come 7 days later. |
| `max_plates` | How many plates the lab can run this week. |
| panel `rows`, `columns` | The plate's shape: 8 by 12 unless given, and at most 32 by 48. |
| panel `controls` | The wells kept for controls on each of its plates. |
| panel `reagent_wells` | How many wells the stock can fill, counting controls and repeated parents. |
| panel `plate_cost`, `well_cost` | The cost of a plate however empty, and of each filled well. |
| panel `min_fill_percent` | How full a plate should be, unless an order can't wait: 75 unless given. |
| customer `max_samples` | The cap on their new samples this week. There's none unless given. |
| order `panels` | The panels that would do. Orders that have one in common can share a plate. |
| order `deadline` | The last day on which results are in time for sowing. |
| order `is_rerun` | True if it repeats work that the lab failed at. |
| order `families`, `samples` | Parents with their offspring, and samples with no family. |

## How it decides

An order runs in full on one panel, or is deferred with a reason. Orders are considered in this
sequence, and within each group by deadline and then as listed:

1. Reruns, ranked among themselves as the three groups below are.
2. Orders for which next week would be too late.
3. Orders that will be late anyway.
4. Orders that can wait.

The first three run if they fit the plates, reagent and cap, however empty the plate. One that can
wait must also fill a gap or, alone or with others, bring the minimum fill for the plates it adds.
The chosen orders go on the cheapest panels that can be found. A family is split when none of the
plates has room for all of it, and its parents are then repeated on each plate that it spans.

Packing starts with the fewest plates that could hold the samples. It takes the largest order first,
and within an order the largest family. A family goes on the plate that takes the most of its
offspring, then on the one that lacks the fewest of its parents, and then on the fullest. Samples
with no family fill the gaps. If plates had to be added, it's tried again with those from the start.

The cost of each panel's plates, with their controls, repeats and empty wells, is shared by number
of samples. The lab pays the reruns' share, and more if need be, so that the new orders beside a
rerun pay no more in all than they would have cost without it.

A rerun can also raise a bill from another panel, or by displacing an order. So when one is run, the
lab gives a rebate that brings each bill down to the lower of these:
- What the customer would be billed if the same new orders were run with no reruns.
- What they'd be billed if the week were planned again with no reruns. If that runs other orders of
  theirs, those come off this figure, and any that it doesn't run are added as priced in the first.

Packing and the choice of panels are bounded searches. They may miss a cheaper plan, or a way to fit
one more order, most of all in a large week. On made-up weeks, 100 orders on 40 plates took 0.1 s,
and 2,000 orders on 845 plates took 4 s.

## What's proved, checked and tested

**Proved**
- A well holds at most one sample, and adding a sample never replaces what's in a well. A plate's
  control wells never hold a sample.
- An offspring is on a plate with the parents that it was put there with. That those are the parents
  in the order is checked on every call.
- Reruns are decided before any new order is chosen, and none is listed as deferred after that.
- The bills and the lab's share add up to the total, and each bill is the sum of its lines.
- Given a panel's cost and sample counts, the customers' part is shared by samples to within a cent,
  and is no more than the cost without the reruns. Working out those figures, and putting each share
  on the right bill, is only tested.

**Checked on every call.** A separate audit compares the finished plan with the request, and panics
rather than return one that breaks any of these:
- Each order is either deferred, or has all its samples, with their parents, on a panel that it
  asked for. Each plate has its panel's shape and controls.
- The plates, the reagent and the caps are within their limits, and the total is what the plates cost.

**Only tested**
- The same reruns are run as if there were no new orders.
- Priority by deadline, the minimum fill, the reasons for deferring, and how tightly plates are
  packed. On small generated weeks without families, the choice of pressing orders and the cost match
  an exhaustive search.
- Refusing faulty requests, and the text, JSON and CSV output.
