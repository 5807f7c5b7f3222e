# Notes

## Rules that must always hold
1. Power adds up: what's generated is the demand served plus the losses, at every bus and in total.
2. No running generator is outside its MW or MVAr limits.
3. When no solution is found I'm told so, and I'm never shown old or half-finished numbers.
4. An outage that cuts off a town, however small, or that can't be solved is never ranked as harmless, and no line is left out of the ranking.
5. Asking what would happen, or for a shedding plan, leaves the live grid untouched, down to its tap positions.
6. Taps stay within their range and don't hunt: if I change nothing, they don't move again.
7. A network or an action that makes no sense is refused with a reason, and changes nothing. A call is refused at its first senseless action, with that action's reason, whatever follows it.
8. An outage is only said to lose demand, or to go beyond limits, when it does so by the margins in README.md.
9. If a tap's step finds no solution, I'm told that there's none, and such an outage is never ranked as harmless.
10. No solution has a live bus below 0.5 per unit.
11. Of two generators at one bus whose ranges both include 0, one never gives MVAr while the other absorbs it.
12. If I apply my actions and a plan's disconnections, and then solve, I get exactly the plan's solution, and no island is in trouble.
13. A plan never sheds a protected load, or one that could be put back by itself without trouble.
14. Solving and previews never shed a load by themselves.
15. Closing or releasing a transformer moves no tap but its own.
16. A tap that I set by hand stays where I put it until I release it.
17. A preview gives exactly what applying its actions and then solving would.
18. In a solution, trips never cut a town's supply when tripping just one plant would have served its whole island.
19. An island with no connected load never leaves the rest of the grid without a solution.

## Other rules
These are the rules that neither SPEC.md nor README.md gives.

- A branch's reactance must be above 0, so series capacitors are refused. So is a negative demand in MW, or a negative `shed_order`, even on a load that's off.
- Demand doesn't depend on voltage. If the generators can't cover an island's demand, every load on it is cut by the same fraction, in both MW and MVAr.
- Trips and cuts in demand aren't remembered. They're worked out again at each solve, so they end when their cause does.
- If an island has no solution before or after a trip, its losses are taken from a solution without MVAr limits. If there's none of those either, it only has a surplus if the minimums come to more than twice the demand, and a plant is ranked by the losses before its trip, or 0 if those aren't known.
- Generators at one bus hold the highest of their target voltages. Each running one starts from the point of its MVAr range that's nearest 0. What the bus needs beyond the sum of those points, up or down, is shared in proportion to the room that each has left in that direction. A huge number stands for no limit.
- Nothing trips on overload.
- A tap regulates its `to` bus, whichever way power flows. If it can't move that voltage, it runs to the end of its range.
- If the taps haven't come to rest after 1,024 rounds, they start again from the round that was nearest their targets. Once that finds none nearer, they stay there, and those that want to move are `held`. A tap is only `held` there, or at the best point of a cycle.
- `failed_check` is about the whole grid, so it names no bus. Nor does `tap_steps`, if that check is what the steps led to.
- Lost demand is measured against the live grid, so a town that's already dark doesn't count against an outage. An overload or a bad voltage does count, even if it was there before.
- A load that was already off, or that my actions disconnect, doesn't count as shed, so it doesn't put a dark island in trouble. One that wants 0 MW is shed like any other, so a plan of 0 MW needn't be empty.
- A plan lists its loads in the order in which they were shed. With several islands, that can differ from the order of `shed_order`.
