# Notes

## Open questions
SPEC.md is a short brief. These are the choices that the owner is likeliest to want changed.
- **What does a customer's cap limit?** Here it's the samples run for that customer in a week, and
  not money. Reruns and repeated parents don't count toward it.
- **May an order be split across weeks?** Here it may not, since a breeder compares the whole order
  before sowing. One that's too large for a week is deferred, and the manager is told to split it.
- **Does a rerun that can't fit hold up new orders?** Here it doesn't. Reruns get the first pick of
  plates and reagent, and new orders use what's left, so that no plate stands idle.
- **Who pays for a rerun?** Here the lab does.
- **Is an order still run when its results will be late?** Here it is, marked as late and billed as
  usual, but after the orders for which this week is the last chance.

## Rules that must always hold
1. A well holds at most one sample, and a control well never holds one.
2. A plate uses one panel, and my samples only go on a panel that I asked for.
3. My offspring samples are always on a plate with their parents' samples.
4. A new order never costs a rerun its place.
5. My order is either run in full, on one panel, or deferred with a reason. No sample is lost.
6. The plan never needs more plates or reagent than the lab has, or goes over a customer's cap.
7. The shares add up to the week's cost to the cent, and I don't pay for the lab's failures.
