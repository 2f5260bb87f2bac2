# Field Trip Groups
This library turns returned permission slips into activity groups, chaperone assignments and bus lists, with a list of exactly what is still missing. It's for the week before a school trip, when some slips allow the museum, some forbid the boat ride, and some haven't come back.

The school's Go office program passes in the slips, activities, volunteers and buses, and gets back a plan. The library stores and prints nothing, so call it again with all the slips whenever something changes. It's written in Stet, and called through cgo.

It's proved that no child is put in an activity without a signed yes, that guardians who disagree leave the question unresolved, and that a group without enough adults is never reported as ready. Some other rules are checked on every call or only tested, and [How sure the rules are](#how-sure-the-rules-are) says which.

## Build it and try it
You need Stet, Go 1.24 or later, and a C compiler. These commands build the library, and plan a sample trip with the small caller in hosts/go/office:

    stet release fieldtrip.stet --lib c -o hosts/go/fieldtrip/lib
    cd hosts/go
    go run ./office office/testdata/harbor.json

It prints [this report](hosts/go/office/testdata/harbor.txt). To check a change, run `stet prove --thorough` and then `stet test --thorough --scripts` at the project's top. The second runs the Go tests too.

## Call it from Go
The package has one function, `MakePlan`. Once the library is built, save this as main.go in a new folder:

```go
package main

import (
	"fmt"
	"log"
	"time"

	"school.example/fieldtrips/fieldtrip"
)

func main() {
	now := time.Date(2027, time.January, 6, 9, 0, 0, 0, time.Local)
	rule := fieldtrip.Supervision{MaxChildren: 6, Adults: 2}
	plan, err := fieldtrip.MakePlan(fieldtrip.Trip{
		AsOf:     now,
		SentOut:  time.Date(2026, time.December, 14, 0, 0, 0, 0, time.Local),
		Children: []fieldtrip.Child{{ID: "ada", Guardians: []string{"ngozi"}}},
		Slips: []fieldtrip.Slip{{
			ID: "slip 1", Child: "ada", Guardian: "ngozi", Dated: now.AddDate(0, 0, -1), IsSigned: true,
			Trip:       fieldtrip.Yes,
			Activities: map[string]fieldtrip.Answer{"boat": fieldtrip.No, "beach": fieldtrip.Yes},
		}},
		Stops: []fieldtrip.Stop{{ID: "harbor", Activities: []fieldtrip.Activity{
			{ID: "boat", Supervision: rule},  // The main activity.
			{ID: "beach", Supervision: rule}, // Its alternative.
		}}},
		SittingOut: rule,
		Volunteers: []fieldtrip.Volunteer{{ID: "ms-ito"}},
		Buses:      []fieldtrip.Bus{{ID: "van", Seats: 8, Adults: 1}},
	})
	if err != nil {
		log.Fatal(err) // An *InvalidTripError lists the mistakes in the records.
	}
	group := plan.Stops[0].Groups[0]
	fmt.Println(group.Activity, group.Children, group.IsReady, plan.Missing.Adults)
}
```

Then run these there, with the path to this project's hosts/go:

    go mod init school.example/office
    go mod edit -require school.example/fieldtrips@v0.0.0 -replace school.example/fieldtrips=PATH/TO/hosts/go
    go run .

It prints `beach [ada] false 1`. Ada may not go on the boat, so she goes to the beach. Her group isn't ready, and the office has one more adult to find.

A plan has these fields:

| The plan's | Has |
|-|-|
| `IsReady` | Whether nothing is missing |
| `Missing` | The families to contact and what to ask, the groups and buses that are short, and how many adults and seats to find |
| `Children` | Each child's decision on the trip, each activity and pickup, with the slips behind it |
| `Stops` | Each stop's groups and their adults, and what each child who misses the main activity does instead, and why |
| `Seating` | Each bus's list, and anyone who has no seat |
| `Teams` | If the trip is in teams, each chaperone's bus, children and handovers |
| `Unmatched` | If the trip is in teams, the attending children whose wish isn't their chaperone |

Your program has two duties that the small caller shows. If it reads slips from JSON, it has to refuse a key that's given twice, since Go keeps the last one and so can lose a no. And it has to escape line breaks and other control characters when it prints a pickup name, which is a guardian's own text.

`go doc -all ./fieldtrip` in hosts/go describes every field, and NOTES.md has the finer rules. A plan for 1,000 children and 20 activities takes about 0.1 s, and one for 10,000 about 1.2 s, or 1.4 s in teams.

## How slips are read
A slip can answer for the trip itself, for each activity and for pickup, and each of those questions is settled separately. A guardian's signed answer replaces their own earlier ones, but never another guardian's. A blank replaces nothing. A guardian's *last word* on a question is any answer of theirs that hasn't been replaced.

The answer is yes if some guardian's last word is a signed yes, and no guardian's is a no, signed or not. So one signed yes is enough, and a guardian who says nothing doesn't block it. A child attends if that's so for the trip itself, and they aren't absent. A yes for an activity isn't a yes for the trip.

A question that's unanswered, unsigned or conflicting is *unresolved*. That's never a yes, and if the answer matters, the plan lists the family to contact.

**Pickup.** One guardian's signed slip can name another adult to pick the child up, and that's granted unless a last word contradicts it. These entries mean that no other adult may pick the child up, ignoring case, outer spaces and characters that can't be seen: `-`, `N/A`, `NA`, `no`, `none`, `nobody` and `no one`. Only a whole entry counts, so "Nona Park" and "N/A." are names, and an adult who's called Na needs a full name. When a signed no stands and nothing contradicts it, pickup is `refused`, no adult is given and nobody is contacted about it. The small caller prints that as "guardians only". An empty box replaces nothing, so to withdraw a name, a guardian signs a later slip with another name or a word for nobody.

## How groups are formed
A stop's first activity is its main one, and the others are its alternatives, in order of preference. Each attending child gets an activity that they may do and that has room. A child who has none sits out, in a supervised group with no activity. Each activity says how large its groups may be, and how many adults each needs.

To call an activity off, give it a capacity of 0 at each stop where it's off. To withdraw a child, mark them absent. Their old slips then stay valid.

## Promised places
To keep a place that the office has promised, list the child's exact ID in that stop's `Promised` (`promised` in JSON). They're placed in its main activity before anyone else, and the other children share what's left, even if one of them then sits out. A child who loses their place has the reason `no_room`. The list's order and repeats don't matter, and it has no effect on another stop's activities.

A promise never stands in for a signed yes, and no place is held for a child who lacks one or isn't attending. Nor does it raise a capacity. If more are promised than fit, the usual rules choose among them, and the rest have `no_room`. The plan can still be ready, so look for them among the stop's alternatives.

## Teams
Set `InTeams` (`in_teams` in JSON) to give each child one chaperone for the day. A team rides its chaperone's bus, and stays with them at each stop as far as permissions, supervision and group sizes allow. Teams don't change a child's activity, the buses and their adults, who has a seat, or what's missing, apart from group numbers.

A child's wish is the volunteer in their `Chaperone`, or else the first volunteer whose ID is exactly one of their guardians'. So give a parent the same ID in both lists. Wishes are granted in roster order while that volunteer's bus has seats, and the other children go to the smallest teams. Children in different teams can still share a bus or a group.

A handover names the group that a child is in whenever it isn't their chaperone's. The small caller prints a card for each team, with its handovers and pickup changes, and then lists the children who didn't get their wish. Neither keeps a plan from being ready.

## Entering the records
**Mistakes.** A mistake in the records stops the whole plan, since it could hide a no. `MakePlan` then returns an `*InvalidTripError` that lists them. These are the mistakes:
- A reference names a child, an activity or a chaperone that the trip doesn't have.
- A child has no guardian, or a slip is from someone who isn't their guardian.
- A slip has no date, or is dated before the slips went out or after the plan is made.
- An ID is blank or repeated, or an activity is spelled in two ways.
- An ID or a pickup name isn't UTF-8, or has the replacement character U+FFFD.

**Dates.** A trip has to say when its slips went out, in `SentOut` (`sent_out` in JSON). Give the start of that day, in the time zone that you use for the slips' dates, so that a slip which is signed on the same day counts. `AsOf` is when the plan is made. `SentOut` may be later than `AsOf`, so you can plan before any slip goes out.

**Slips from the same day.** A slip that's dated exactly midnight, in the time zone that it's written in, has only a date. A slip with any other time doesn't replace it unless it's dated at least 24 hours later. Until then both stand, as two slips with the same date do, so if they disagree, the question is unresolved. That goes for the trip, each activity and pickup. If you know the order of two slips from one day, enter a time on both. Don't convert a date to another time zone before you pass it in, since it would no longer be midnight.

**IDs.** Two IDs in one list that differ only in case, outer spaces or characters that can't be seen are refused as a repeat. So "mr. bell " repeats "Mr. Bell", with or without a pasted zero-width space, empty Braille cell (U+2800) or placeholder for a picture (U+FFFC). A reference to a child, a guardian, a volunteer or an activity has to match its ID exactly, and plans give IDs as they were written.

**Activities.** Several stops may offer one activity, and one answer covers them all, but they have to write its ID exactly alike. The first sets the spelling, so "Boat" is refused as a repeat if an earlier stop has "boat".

**Case and accents.** Wherever case is ignored, I, i, ı and İ are one letter, so "YILMAZ" repeats "Yılmaz". Accents and other marks on Greek letters are ignored too, so "ΜΑΡΙΑ" repeats "Μαρία". Other accents still count, so "Élodie" and "ELODIE" are two people.

## Limits
**Dates**
- A wrong date can't be detected if it's between `SentOut` and `AsOf`. So a no that's mistyped as an earlier day can lose to the yes that it took back.
- A slip that has only a date stands for 24 hours, even on the 25-hour day when the clocks go back. So a yes in that day's last hour replaces a no that has only the date.

**Names and IDs**
- Any pickup entry but the seven words for nobody is taken for a name, and replaces the guardian's earlier choice. That includes "No one else", "None.", "Same as before" and "TBD", so read the names in a plan.
- Other spellings of one person aren't detected. "Mr Bell" and "Mr. Bell" count as two adults, and so do IDs that differ only in a no-break space or a curly apostrophe.
- An iota under a Greek letter counts as the letter ι, so "ᾳ" is the same as "ΑΙ" and not as "Α".
- No more characters are added to those that can't be seen. Others that some fonts leave blank, such as U+FFF9 to U+FFFB, U+1D159 and U+13441, count as visible.
- A child's ID is accepted as a guardian's or a volunteer's, so nothing stops a child from being entered as their own signer or adult.
- If two children have the same ID, the first one's slips may be reported as `not_a_guardian` too. Correct the `duplicate_id` first.

**Places and teams**
- As few children sit out as possible, so a family that leaves the alternatives blank can win a place in a full activity from one that filled in the whole slip.
- The roster's order decides only among children who may do the same activities. So one new promise can move other children, even if it's for a child who already had the place.
- Teams can leave one child alone with one adult, where the same trip without teams doesn't. To rule that out, ask for two adults in every group.
- Teams can bring more adults to an activity than it needs, and its capacity counts only children.
- If a guardian is "park" and the volunteer is "Park", the child has no wish, and so isn't listed as unmatched.

**The Go package and the small caller**
- An office program doesn't build after `go mod vendor`, which leaves out the library's C header. Use `-replace` as shown above, without vendoring.
- The small caller separates IDs with commas, so an ID such as "Bell, Tom" reads as two people.

## How sure the rules are
Each rule is made sure of in one of three ways.

| The rule is | Which means | That's so for |
|-|-|-|
| Proved | Stet's compiler has shown that it holds for every plan that's returned. | Permissions and pickup, each group's adults, each bus's seats, and which groups, buses and families are listed as missing something |
| Checked on every call | The library tests its own answer, and returns an error in place of a plan that breaks it. | Capacities, promises, and that no place or adult is wasted. In teams, also that every child has a group, a bus and a team |
| Only tested | It held on worked cases or random trips. | That no other plan is better, how ties fall, how names and dates are read, and the JSON and the Go code |

The proofs stop at the Stet function `plan`, and don't show that it always returns. They also take three things as given, which are only tested: which names and IDs count as the same, which entries are blank or mean nobody, and which slips have only a date.

### What's proved
**Permissions**
- Once a trip has been read from JSON, it's refused exactly when it has one of the mistakes that are listed under Entering the records. So no plan is made from a slip, signed or not, that's dated before `SentOut` or after `AsOf`, and none has two activities whose IDs count as the same but are written differently.
- A child is in an activity only if one of their guardians signed a yes for it, and each guardian who ever said no has signed a later yes. A child is in a group or on a bus only if that's so for the trip itself, and they aren't absent.
- "Later" goes by the dates as they were entered. A yes with a time never overrides a no that has only a date, within 24 hours of that no's midnight.
- Each child has a decision on the trip, on every activity and on pickup, which names just the slips that hold the last words on it. It's unanswered exactly when there are none, and it's conflicting if two guardians' last words disagree.
- The trip or an activity is granted exactly when the last words are all yes, and one is signed. It's refused exactly when they're all no, and one is signed.

**Pickup**
- Pickup is granted exactly when the last words all name the same adult, and one is signed. It's refused exactly when they're all words for nobody, and one is signed.
- The plan gives an adult exactly when pickup is granted. The name comes from a signed slip, and is never blank or a word for nobody.
- While a guardian's last word on pickup is a word for nobody, signed or not, no adult is given.

**Groups, buses and teams**
- A group is ready exactly when it has the adults that its activity calls for, and it never has too many children. Only volunteers count, none is in two groups at a stop, and none is in an activity that they declined.
- No bus is overfull, and a bus is ready exactly when it has its adults. Each volunteer is listed once, on a bus or as having no seat.
- No child is listed twice among the permissions, no adult fills two places at a stop or on the buses, and no bus is used twice, even under two IDs that count as the same.
- A child is in at most one team, and is on the same bus as its chaperone. A plan without teams lists no teams and no unmatched children.

**What's missing**
- A child's guardians are asked each question that NOTES.md calls for under Families, and no other.
- The groups and buses that are listed are exactly those that aren't ready, each with the adults that it lacks.
- A plan is ready exactly when nothing is missing, which is when every group and bus is ready, everyone has a seat, and no family is listed.

### What's proved without teams, and checked in teams
In teams, these rest on checks that every child was put in a group, that no group is empty, that every child who has a seat was put in a team or on a bus with no adult, and that no activity's shortage of adults changed.
- Every attending child is in exactly one group at each stop.
- A stop's alternatives list exactly the children who aren't in its main activity, each with what their group does instead. A stop with no activities lists none.
- Each attending child is listed once, on a bus or as having no seat. In a ready plan, each child who isn't absent is on a bus, or has a signed no for the trip.
- The adults to find are those that the worst stop's groups lack, or that the buses lack if that's more. The seats to find are those that everyone, with those adults, needs beyond all of the trip's buses.

### What's checked on every call
Places are shared out by a graph library whose answer isn't proved, so it's checked each time. A plan that passes keeps these rules:
- No activity has more children than its capacity, and one that's called off has no group.
- A child sits out, or has a later alternative, only if each earlier activity that they may do is full.
- A promised child who attends, and may do the stop's main activity, is in it, unless it's full and has only promised children. So a promised child never has the reason `no_room` while a child with no promise is in that activity.
- Each volunteer is in a group or is spare, and one who's spare declined the activity of every group that's short there.

These two rest on the checks for teams above:
- In a ready plan in teams, every attending child has a team.
- At every stop, each child in a team is either in their chaperone's group, or in exactly one of the team's handovers, and never both. That handover names the group that they're in.

Indexes and arithmetic are checked too, where they aren't proved. If a check fails, `MakePlan` returns an error and no plan. That none fails is only tested.

### What's only tested
- No reshuffle of the children would sit fewer out and keep as many promises, and no reshuffle of the volunteers would leave the groups less short. The adults who are asked for are enough once they come.
- When places, adults or seats are short, people go first in the order that NOTES.md gives.
- The children who are left after the promises are placed by the usual rules, which also choose when too many are promised. A list's order and repeats don't matter.
- In teams, the right children get each chaperone or are unmatched, and no other posting of the adults keeps teams together better. The groups are formed and the lists are ordered by the rules, and the rest of the plan is as it would be without teams.
- Without teams, groups are as few and as even as they can be. The plan takes no more buses from the top of the list than it needs, though another choice of buses might need fewer.
- Each alternative has the right reason, and each pickup name the right spelling. Alternatives and a family's questions are in order, and aren't repeated.
- Each mistake in the records is reported, with its kind and place.
- Names are compared as described above, Turkish and Greek capitals included.
- The JSON carries a trip and its plan faithfully, and a missing date or a number out of range is refused. The Go package and the small caller do what's described here.

## Where things are
| Path | What's there |
|-|-|
| fieldtrip.stet | `plan`, which lists the steps in order, its claims, and the export that Go calls |
| planning/ | A module for each step, with its tests. rules.stet, stop_rules.stet and the end of each module spell out the claims |
| planning/proofs/ | All of the lemmas, in a file for each module that has any |
| proved.stet | The harms that no plan does, in a guardian's terms |
| proofs/ | Proofs that `stet prove` saved, since they take long to find |
| tests/ | Worked cases on a trip of six, and random trips that are checked against a plain model |
| hosts/go/ | The Go package and the small caller. test/hosts.sh runs their tests, which share internal/triptest |
