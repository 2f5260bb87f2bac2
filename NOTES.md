# Notes

## Open questions
SPEC.md is a brief, so these were decided here. Each takes the side that keeps a child out of an activity when in doubt.

- **Is one guardian's yes enough?** Yes, if no other guardian has said no. A guardian who says nothing doesn't block it.
- **Does a newer slip settle a disagreement?** Only the same guardian's. One guardian's newer yes never overrides another's no.
- **Does an unsigned no count?** It suspends a signed yes, and the family is contacted. It doesn't count as a refusal.
- **Who attends?** A child with a signed yes for the trip itself, which is its own question on the slip. A yes for an activity doesn't imply it.
- **Where does a child go who may do nothing at a stop?** Into a supervised group that has no activity.

## Rules that must always hold
1. My child is never put in an activity, or taken on the trip, without a guardian's signed yes.
2. If guardians' latest answers conflict, the question is unresolved, and that's not a yes.
3. Every attending child is in exactly one group at each stop, and nobody else is in any.
4. A group without enough adults is never reported as ready, and no adult is counted in two groups at once.
5. No bus carries more people than it has seats, and every attending child is on one bus or is reported as having no seat.
6. My child is only released to another adult on a signed slip that no guardian contradicts.
7. The list of what's missing is exact: it asks for all that's needed, and for nothing else.
