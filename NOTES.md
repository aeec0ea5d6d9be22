# Notes

## Open questions about the spec
- **Two dimensions or three?** The spec doesn't say. Agents move in a plane.
- **What is a group?** Here it's agents of one kind that are linked by a chain of short gaps,
  whichever way they face. An agent with nobody near is a group of one.
- **What if an agent arrives faster than its speed limit?** The speed limit and the force limit
  can't both hold then. The speed limit wins, and the agent is slowed at once.

## Rules that must always hold
1. A lower-ranked behavior gets only the force that higher ones left over.
2. No agent is steered harder than its force limit, beyond rounding.
3. No agent exceeds its speed limit, beyond rounding.
4. Every agent belongs to exactly one reported group.
5. Reordering the input list changes no group's membership.
6. An agent reacts only to the nearest agents that it can see.
7. Bad input is refused and changes nothing, so a NaN never spreads through a flock.
