# Notes

## Rules that must always hold
1. Power adds up: what's generated is the demand served plus the losses, at every bus and in total.
2. No running generator is outside its MW or MVAr limits.
3. When no solution is found I'm told so, and I'm never shown old or half-finished numbers.
4. An outage that cuts off a town, however small, or that can't be solved is never ranked as harmless, and no line is left out of the ranking.
5. Asking what would happen, or for a shedding plan, leaves the live grid untouched, down to its tap positions.
6. Taps stay within their range and don't hunt: if I change nothing, they don't move again.
7. A network or an action that makes no sense is refused with a reason, and changes nothing. A call is refused at its first senseless action, with that action's reason, whatever follows it.
8. An outage is only said to lose demand, or to go beyond limits, when it does so by the margins in README.md.
9. If a tap's step finds no solution, I'm told that there's none, and such an outage is never ranked as harmless.
10. No solution has a live bus below 0.5 per unit.
11. Of two generators at one bus whose ranges both include 0, one never gives MVAr while the other absorbs it.
12. If I apply my actions and a plan's disconnections, and then solve, I get exactly the plan's solution, and no island is in trouble.
13. A plan never sheds a protected load, or one that could be put back by itself without trouble.
14. Solving and previews never shed a load by themselves.
15. Closing or releasing a transformer moves no tap but its own.
16. A tap that I set by hand stays where I put it until I release it.
17. A preview gives exactly what applying its actions and then solving would.
18. In a solution, trips never cut a town's supply when tripping just one plant would have served its whole island.
19. An island with no connected load never leaves the rest of the grid without a solution.

## Other rules
- A branch's reactance must be above 0, so series capacitors are refused. So is a negative demand in MW, or a negative `shed_order`, even on a load that's off.
- If the generators can't cover an island's demand, they stay within their limits, and every load on it is cut by the same fraction. The solution says how much demand wasn't served.
- Demand doesn't depend on voltage. When it's cut, its MVAr are cut by the same fraction as its MW.
- The search may miss a solution that exists, as README.md says of large, heavily loaded networks. That and the other limits named there are accepted, and stay written there.
- A state past voltage collapse, where more current would deliver less power, isn't a solution, even though its power adds up.
- The floor of 0.5 per unit is judged after any trips and cuts in demand, and changes none of them. It gives `low_voltage` before any tap moves, even if a tap could have raised the voltage, and `tap_steps` after a step. If the same solve fails in some other way too, that's the reason given.
- If an island with a connected load, even one of 0 MW, can't be solved, the whole grid has no solution, and the failure names a bus on that island.
- An island with no connected load goes dark if it can't be solved, is below the floor or fails the check of its answer. All its running generators trip, condensers too. That counts as a solution, so if its taps stepped there, they stay there and it isn't `tap_steps`.
- If the whole grid only passes that check without its unloaded islands, they all go dark. It takes about a hundred of them for their errors to add up so far.
- An island is dark unless a running generator on it can make MW. A condenser can't keep one live.
- If an island's generators can't turn down to its demand, they trip one at a time, chosen as README.md says. On an island with no load, all that have a minimum above 0 trip.
- Losses count as demand for that. If the island has no solution until something trips, they're taken from a solution without MVAr limits. If there's none of those either, a generator trips only if the minimums come to more than twice the demand.
- If a plant's trip would leave no solution, the losses after it are taken from a solution without MVAr limits. Failing that they're the losses before it, or 0 if those aren't known either.
- Trips and cuts in demand aren't remembered. They're worked out again at each solve, so they end when their cause does.
- Generators at one bus hold the highest of their target voltages. Each running one starts from the point of its MVAr range that's nearest 0. What the bus needs beyond the sum of those points, up or down, is shared in proportion to the room that each has left in that direction. A huge number stands for no limit.
- A branch's loading goes by current, so the same MVA loads it more at a lower voltage. Nothing trips on overload.
- A tap regulates its `to` bus, whichever way power flows. If it can't move that voltage, it runs to the end of its range.
- Setting a tap by hand makes it manual until it's released.
- A transformer that an action makes both closed and automatic takes its partner's position at once, or the nearest that it has. The partner is the earliest that qualifies, even if a later one's position would be in range.
- If the taps' next steps lead to positions with no solution, whatever the cause, the grid has no solution, for `tap_steps`. That goes for solving, previews and outages alike, and every tap stays where it was before the call. If there's no solution before any tap moves, the reason is that solve's own.
- `failed_check` is about the whole grid, so it names no bus. Nor does `tap_steps`, if that check is what the steps led to.
- If the taps haven't come to rest after 1,024 rounds, they start again from the round that was nearest their targets. Once that finds none nearer, they stay there, and those that want to move are `held`.
- A tap is only `held` there, or at the best point of a cycle. It's never held back from a step with no solution.
- Transformers are ranked along with lines, so every closed branch is tried.
- An outage is judged after the taps have come to rest.
- Lost demand is measured against the live grid, so a town that's already dark doesn't count against an outage. An overload or a bad voltage does count, even if it was there before.
- Cutting off a town whose own generator keeps it supplied is at least `isolates`.
- There's no ranking while the live grid has no solution.
- When a try for a plan has no solution, the only island in trouble is the one that it names, since the others have no numbers to judge. If it names no bus, they all are.
- A load that was already off, or that my actions disconnect, doesn't count as shed. So it doesn't put a dark island in trouble, and isn't in `shed_mw`.
- A plan's shedding order is the order in which its loads were shed, both for its list and for putting loads back. With several islands, that can differ from the order of `shed_order`.
- A plan may shed every load on an island, and leave it dark, even where one load would do. A load that wants 0 MW is shed like any other, so a plan of 0 MW needn't be empty.
- An `unsolved` outage has the `shed_mw` of the plan for opening its branch. That includes what the plan sheds for trouble that was there before, on any island, and it's none if that trouble has no plan.
