# Notes
There are no open questions about the spec.

## Rules that must always hold
1. My child is never put in an activity, or taken on the trip, without a guardian's signed yes. If guardians' latest answers conflict, the question is unresolved, and that's not a yes.
2. A no of mine that has only a date is never overridden by a yes with a time on that same day, which is the 24 hours from the no's midnight.
3. No plan is made from a slip that's dated before the slips went out.
4. My child is only released to another adult on a signed slip that no guardian contradicts. So while my last word on pickup is that nobody else may, they're released to no other adult.
5. Every attending child is in exactly one group at each stop, and nobody else is in any.
6. A group without enough adults is never reported as ready, and no adult is counted in two groups at once.
7. No activity has more children than its capacity, so nobody is sent to one that's called off.
8. My child doesn't sit out while an activity that they may do has room, and no willing volunteer is spare beside a group that's short.
9. If my child was promised a place, I'm never told that there was no room while a child with no promise is in that activity.
10. No bus carries more people than it has seats, and every attending child is on one bus or is reported as having no seat.
11. My child is in at most one team, and rides its chaperone's bus. In a ready plan in teams, every attending child has a team.
12. At every stop, each child in my team is either in my group or in exactly one of my handovers, which names the group that they're really in.
13. The list of what's missing is exact: it asks for all that's needed, and for nothing else. A plan is ready exactly when it's empty.
14. No child, adult, bus or activity is counted twice because its ID was typed again in another case, Turkish and Greek capitals included, or with outer spaces or characters that can't be seen.

## Other rules
These are the ones that neither SPEC.md nor README.md gives.

**Slips**
- Two last words that disagree are "conflicting" if they're from two guardians, or one guardian signed both. A guardian's unsigned change to their own signed answer, on pickup too, leaves the question "unsigned". So an unsigned no is never a refusal.
- Two slips that each have only a date are ordered by their midnights, so the same date in two time zones isn't a tie. A slip that has only a date replaces one with a time before its midnight.
- Pickup names are compared as IDs are. The latest signed slip gives the spelling, counting one that has only a date as midnight.
- The words for nobody are all one answer, a no, so "N/A" agrees with "None" and conflicts with another guardian's name.
- An unresolved pickup doesn't keep a child from attending.
- If the slips go out after the plan is made, a slip that's dated between the two is reported both as in the future and as too early.

**Names and IDs**
- I, i, ı and İ are one letter under an accent too, so "í" and "İ" with an acute are the same. The accent still counts.
- A Greek accent that's typed as a sign of its own, beside its letter, counts as any sign does.
- A pickup name or an ID is blank if nothing in it can be seen, as with spaces, zero-width characters and direction marks. A printed mistake spells out U+2800 and U+FFFC, as it does a zero-width space.
- A tab or a line break inside a name or an ID counts, as a space does. Other control characters are ignored, and so are joiners and direction marks, in any script.
- The lists in which an ID can be a repeat are the children, slips, stops, volunteers or buses, one child's guardians, and one stop's activities. Each later one is reported as it was written. So "Ngozi" and "ngozi" under two children are two guardians.
- An activity that's written differently from its first spelling is a `duplicate_id` even if it's called off. No activity is reported as a repeat twice.

**Groups**
- Once promises are kept and as few children sit out as possible, the earlier activities are filled first. Among children who may do the same activities at a stop, not counting any that's called off, the earlier on the roster go first.
- A child is never moved to another activity to save an adult. The shortage is reported.
- If adults are short, the earlier activities and groups get theirs first, and the children who sit out get theirs last.
- Groups are formed afresh at each stop and in each call, so one new slip can move other children. Without teams, a volunteer isn't matched with their own child.
- A group's readiness is about its adults alone. Seats are reported separately.

**Promises**
- A child whose promise can't be kept has no better claim on an alternative than anyone else.
- Each entry that isn't a child's ID is reported as `unknown_child`, even if it's a repeat, or its stop has no activities.

**Buses**
- Every volunteer comes and takes a seat, even if they're spare. A trip on foot isn't supported, and would be reported as lacking seats.
- Buses are taken in the order given until everyone fits, counting the adults who have yet to be found. Adults are spread in proportion to the seats, and without teams, so are children.
- No bus is skipped. With a van listed before a coach that would hold everyone, both are used if the van alone is too small, and the van's adults are asked for too.
- If seats are short, adults get theirs first, and the last children on the roster go without. Those children stay in their groups. A spare volunteer keeps their seat even then.
- The adults and seats to find leave out children whose trip answer is pending, and the adults of a bus that has yet to be hired, so a later plan can ask for more.
- Seats, group sizes and adults per group or bus are from 1 to 4,294,967,295.

**Teams**
- A `chaperone` is checked even without teams, or for a child who isn't attending. One that's only spaces is a mistake.
- Only a child who has a seat can get their wish, so one who has a wish and no seat is unmatched.
- Seats that are kept for a bus's own missing adults aren't free for a team. Those for adults whom only the groups lack aren't kept on any one bus.
- After the wishes, for each child left, a place goes to the smallest team whose bus has a free seat, the earliest on a tie. They fill the places in roster order, the first volunteer's first. Any still left have no team, and fill the buses that have no adult, in order.
- At a stop, each activity gets at least the adults that it would without teams, and none who declined it. Sitting out counts as an activity. Within that, the most children who got their wish are at their chaperone's activity, then the most children of all are, and then the most adults are spare. A wish that wasn't granted doesn't count. Other ties fall the same way in every call.
- An activity has as many groups as its adults can fully staff, and no fewer than without teams. Its adults fill them in the volunteers' order, and any left over join the last.
- Children join their chaperone's group if it has their activity and room: first those who got their wish, then the others, each in roster order. The rest each join their activity's smallest group, the earliest on a tie.
- A chaperone who's spare at a stop hands over their whole team there. A child who has no team is in no handover.

**Families**
- A family isn't contacted about a child who is absent or refused the trip, or about an activity that's called off.
- An activity is asked about only if it comes before the child's own at that stop, or they sit out. An unresolved answer on any other still shows in their permissions, and doesn't keep the plan from being ready.
- A family is asked about an activity even if it's full, and even if promised places fill it. The child may still not get it, and the plan isn't ready until the family answers.
- While the trip itself is unresolved, the same call asks about pickup, and about the activities that come before the first one that the child may do at each stop. If that one turns out to be full, a later plan asks about the rest, so the family gets a second call.
- Pickup is asked about only if it's unsigned or conflicting.
- Under Contact, the small caller puts the word "activity" before each activity's ID, so that one called "trip" or "pickup" doesn't read like that question.
- A child who sits out, with enough adults, doesn't keep the plan from being ready.
