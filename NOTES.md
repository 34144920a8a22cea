# Notes

## Open questions
- **What does "give or take one" allow?** We take the stricter reading: the shift with the most members off has at most one more than the shift with the fewest, across all three platoons.
- **What if the roster's kelly groups can't give even shifts?** The groups are the scheduler's choice, so we refuse the roster and say what's uneven. We never move a member to another group.
- **Who states the spacing, and in what unit?** The scheduler does, counted in a platoon's own shifts. It's 9 unless they say otherwise, which is the widest that keeps the cap.
- **When does a work period begin?** The first begins with the first shift, at shift change, so no shift is split between two periods.

## Rules that must always hold
1. Nobody works more than 204 hours in a 27-day work period.
2. Every shift has the same number of members off on kelly days, give or take one.
3. My kelly days fall only on my own platoon's shifts.
4. My kelly days come at the stated spacing, and no two are closer.
5. My hours in a period are 24 times the shifts that I work.
6. After 24 hours on, I get at least 48 off.
