# Notes

## Rules that must always hold
1. A well holds at most one sample, and a control well never holds one.
2. A plate uses one panel, and my samples only go on a panel that I asked for.
3. My offspring samples are always on a plate with their parents' samples.
4. A new order never costs a rerun its place, even if it's a rush order.
5. No sample is lost or run twice. What doesn't run of my order is deferred with a reason. However
   often the request is carried forward, each of my offspring and samples with no family has either
   run exactly once or is still in it.
6. My order is cut only if I agreed, and all of it runs on one panel, whole or in parts.
7. The plan never needs more plates or reagent than the lab has, or goes over a customer's cap. For
   each panel, this week's filled wells and next week's reagent add up to this week's reagent.
8. My bill is its lines less its rebate, and the bills and the lab's share add up to the week's cost
   to the cent.
9. I don't pay for the lab's failures. If my order could have waited, and runs only because of the
   lab's reruns, it adds no more than its waiting price to what I'd have paid without them. So do
   the samples that a part gains.
10. My order never waits for a fuller plate if it *can't wait*. That's so if it's a rerun or a rush
    order, if next week would be too late, or if it has `may_split` and my cap leaves too few later
    weeks to finish it.
11. My order that can't wait gets the room that's there for it:
    - It's never deferred whole if it, or a part that it allows, would fit the finished plan with
      the lower-ranked new orders taken out and the others left on their panels. With families,
      fitting means that the packer finds a way.
    - It runs if it and those chosen ahead of it would fit with all that have a choice together on
      one panel.
    - If it's the week's only order and has up to six families, it runs whenever some packing holds
      it on two plates within the limits.

## Other rules that a user would notice

Turns and panels:
- A rerun that can't fit holds up nothing, and new orders may use the plates and reagent it leaves.
- An order whose results will be late is marked as late, and billed as usual.
- An order that can wait may run ahead of an earlier deadline that can also wait, if it's needed to
  fill a plate.
- The minimum fill is an average over the plates that are added, so a large order's last plate may
  be nearly empty. An order with a choice of panels may also move to an emptier plate that's
  cheaper.
- Panels are chosen for the lowest total cost, and not for each customer's. An order that accepts
  several may be billed on a dearer one, if that saves a plate or other new orders have used up the
  cheaper one's reagent.
- The packer ignores prices. It splits a family to save a plate, as long as the reagent lasts, even
  if the plate costs less than the repeats.

Parts:
- A part's size is settled at its turn, and it may still move to another of its panels after that.
  It takes all the room that it can, even if a later order would have run whole there.
- An order that can wait, and had no part at its turn, gets one if a gap opens afterward, ahead of
  later deadlines.
- A part's panel is chosen without regard to its rest, which is then held to that panel even if it
  has no reagent left, or plates too small for a later family's parents.

Caps and bills:
- A parent counts as one sample toward caps, bills and the minimum fill, however often it's
  repeated in a week. It counts again in each week that it runs.
- A rush order earns nobody a rebate, even if it takes their cheaper panel or the place of an order
  that would have shared their plate.
- A bill's line names the panel that was really used, even if the rebate is for a cheaper one.

Requests and output:
- A sample's name belongs to its order, so two orders never share a parent's well. Families in one
  order do, when they name the same parent.
- A sample has one role in an order. A plant that's both an offspring and a parent is refused, so
  each generation goes in an order of its own.
- Names have to match exactly, including their case. Well names don't: `a01` is `A1`.
- An unknown field in the JSON is refused, and so is a price with more than two decimal places.
- The same request always gets the same plan.
- Next week's request spells out the fields that were left to their defaults. There's none for a
  week whose next results would come after the year 9999.
