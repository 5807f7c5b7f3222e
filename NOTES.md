# Notes

## Open questions
SPEC.md leaves these open. Each has the answer that the library gives today.
- **Is a transformer a "line" when failures are ranked?** Yes. Losing one can cut off a town, so every closed branch is tried.
- **What if the generators can't cover the demand?** They stay within their limits, and every load on that island is cut by the same fraction. The solution says how much demand wasn't served.
- **What if one island can be solved and another can't?** The whole grid has no solution, and the failure names a bus on the island at fault. A partial answer could be mistaken for a healthy grid.

## Rules that must always hold
1. Power adds up: what's generated is the demand served plus the losses, at every bus and in total.
2. No running generator is outside its MW or MVAr limits.
3. When no solution is found I'm told so, and I'm never shown old or half-finished numbers.
4. An outage that cuts off a town or can't be solved is never ranked as harmless, and no line is left out of the ranking.
5. Asking what would happen leaves the live grid untouched, down to its tap positions.
6. Taps stay within their range and don't hunt: if I change nothing, they don't move again.
7. A network or an action that makes no sense is refused with a reason, and changes nothing.
