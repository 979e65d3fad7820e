# Notes

## Open questions
- Should a rush order whose cap leaves too few later weeks go ahead of rush orders with earlier
  deadlines? The ticket only ranks an order that can't wait "for this reason alone", so rush orders
  still go by their dates.

## Rules that must always hold
1. A well holds at most one sample, and a control well never holds one.
2. A plate uses one panel, and my samples only go on a panel that I asked for.
3. My offspring samples are always on a plate with their parents' samples.
4. A new order never costs a rerun its place, even if it's a rush order.
5. What doesn't run of my order is deferred with a reason, and what runs is on one panel. No sample
   is lost.
6. The plan never needs more plates or reagent than the lab has, or goes over a customer's cap.
7. My bill is its lines less its rebate, and the bills and the lab's share add up to the week's cost
   to the cent. I don't pay for the lab's failures.
8. If my order could have waited, and runs only because of the lab's reruns, it adds no more than
   its waiting price to what I'd have paid without them. So do the samples that a part gains. A rush
   order can't wait, whatever its deadline, and nor can one that comes under rule 15.
9. However often the request is carried forward, each of my offspring and samples with no family has
   run exactly once or is still in it, and never both.
10. My order is cut only if I agreed, and all of its parts run on one panel.
11. Next week's reagent and this week's filled wells add up to this week's reagent, for each panel.
12. My rush order is never deferred to wait for a fuller plate.
13. My rerun, or my order that can't wait, is never deferred whole if it, or a part that it allows,
    would fit the finished plan with the lower-ranked new orders taken out and the others left on
    their panels. With families, fitting means that the packer finds a way.
14. My order that can't wait runs if it and those chosen ahead of it would fit with all that have a
    choice together on one panel.
15. My order with `may_split` never waits for a fuller plate when my cap leaves too few later weeks
    to finish it.
16. A week's only order, if it can't wait and has up to six families, runs whenever some packing
    holds it on two plates within the limits.

## Other rules that a user would notice
- A customer's cap limits the samples run for them in a week, and not money. Reruns and repeated
  parents don't count toward it.
- An order without `may_split` is never split across weeks, since a breeder compares the whole order
  before sowing. One that's too large for a week is deferred, and the manager is told to split it.
- A part's size is settled at its turn, and it may still move to another of its panels after that.
  It takes all the room that it can, even if a later order would have run whole there.
- An order that fitted whole and waited for a fuller plate isn't cut that week, even if later orders
  then take its room.
- An order that had no part at its turn gets one if a gap opens afterward, ahead of later deadlines.
- A part's panel is chosen without regard to its rest, which is then held to that panel even if it
  has no reagent left, or plates too small for a later family's parents.
- A rerun that can't fit holds up nothing. Reruns get the first pick of plates and reagent, and new
  orders use what's left.
- An order whose results will be late is still run, after those for which this week is the last
  chance, unless only it is a rush order. It's marked as late and billed as usual.
- A new rush order comes after every rerun, even one that isn't due for weeks.
- A rerun may be rushed, which puts it first among the reruns. The lab still pays for it, and the
  text calls it `R (rerun, rush)`.
- A rush order earns nobody a rebate, even if it takes their cheaper panel or the place of an order
  that would have shared their plate.
- The lab pays for a rerun, and for whatever it adds to anybody's bill. If it takes the place of an
  order that would have shared my plate, I pay what I would have paid in that company.
- An order that can wait fills any gap, even on a rerun's nearly empty plate. One that would have
  run without the reruns shares its plates by samples, however empty they are.
- The searches are bounded, so an order can be deferred for lack of room although some arrangement
  would hold it, even a rerun or one on its last chance, beyond what rules 13, 14 and 16 promise.
- A later order's turn can bring to light room for a deferred one, which may then take the place of
  a new order that ranks between the two.
- An order that only the exact packing fits on two plates still takes three, if the lab has three
  and the reagent for them.
- The packer ignores prices. It splits a family to save a plate, as long as the reagent lasts, even
  if the plate costs less than the repeats.
- The CSV is for a robot and has names exactly as given, so a spreadsheet would run one that starts
  with `=`.
- A sample's name belongs to its order, so two orders never share a parent's well. Families in one
  order do, when they name the same parent.
- A sample has one role in an order. A plant that's both an offspring and a parent is refused, so
  each generation goes in an order of its own.
- A parent counts as one sample toward caps, bills and the minimum fill, however often it's
  repeated in a week. It counts again in each week that it runs.
- The minimum fill is an average over the plates that are added, so a large order's last plate may
  be nearly empty. An order with a choice of panels may also move to an emptier plate that's
  cheaper.
- An order that can wait may run ahead of an earlier deadline that can also wait, if it's needed to
  fill a plate.
- Panels are chosen for the lowest total cost, and not for each customer's. An order that accepts
  several may be billed on a dearer one, if that saves a plate or other new orders have used up the
  cheaper one's reagent.
- A line names the panel that was really used, even if the rebate is for a cheaper one.
- Names have to match exactly, including their case. Well names don't: `a01` is `A1`.
- An unknown field in the JSON is refused, and so is a price with more than two decimal places.
- The same request always gets the same plan. Nothing is saved, so the manager keeps next week's
  request, and adds new orders and deliveries of reagent to it.
- Next week's request spells out the fields that were left to their defaults. There's none for a
  week whose next results would come after the year 9999.
