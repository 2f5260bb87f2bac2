# Field Trip Groups
Turns returned permission slips into activity groups, chaperone assignments and bus lists, with a list of exactly what is still missing. It's a library for a school's Go office program, written in Stet and called through cgo. It stores and prints nothing, so call it again with all the slips whenever something changes.

## Build it and try it
You need Stet, Go 1.24 or later, and a C compiler.

    stet release fieldtrip.stet --lib c -o hosts/go/fieldtrip/lib
    cd hosts/go
    go run ./office office/testdata/harbor.json
    go test ./...

The small caller in hosts/go/office prints [this report](hosts/go/office/testdata/harbor.txt).

## Call it from Go
The package has one function, `MakePlan`. Once the library is built, save this as main.go in a new folder:

```go
package main

import (
	"fmt"
	"log"
	"time"

	"school.example/fieldtrips/fieldtrip"
)

func main() {
	now := time.Date(2027, time.January, 6, 9, 0, 0, 0, time.Local)
	rule := fieldtrip.Supervision{MaxChildren: 6, Adults: 2}
	plan, err := fieldtrip.MakePlan(fieldtrip.Trip{
		AsOf:     now,
		SentOut:  time.Date(2026, time.December, 14, 0, 0, 0, 0, time.Local),
		Children: []fieldtrip.Child{{ID: "ada", Guardians: []string{"ngozi"}}},
		Slips: []fieldtrip.Slip{{
			ID: "slip 1", Child: "ada", Guardian: "ngozi", Dated: now.AddDate(0, 0, -1), IsSigned: true,
			Trip:       fieldtrip.Yes,
			Activities: map[string]fieldtrip.Answer{"boat": fieldtrip.No, "beach": fieldtrip.Yes},
		}},
		Stops: []fieldtrip.Stop{{ID: "harbor", Activities: []fieldtrip.Activity{
			{ID: "boat", Supervision: rule},  // The main activity.
			{ID: "beach", Supervision: rule}, // Its alternative.
		}}},
		SittingOut: rule,
		Volunteers: []fieldtrip.Volunteer{{ID: "ms-ito"}},
		Buses:      []fieldtrip.Bus{{ID: "van", Seats: 8, Adults: 1}},
	})
	if err != nil {
		log.Fatal(err) // An *InvalidTripError lists the mistakes in the records.
	}
	group := plan.Stops[0].Groups[0]
	fmt.Println(group.Activity, group.Children, group.IsReady, plan.Missing.Adults)
}
```

Then run these there, with the path to this project's hosts/go:

    go mod init school.example/office
    go mod edit -require school.example/fieldtrips@v0.0.0 -replace school.example/fieldtrips=PATH/TO/hosts/go
    go run .

It prints `beach [ada] false 1`. Ada may not go on the boat, so she goes to the beach. Her group isn't ready, and the office has one more adult to find.

| The plan's | Has |
|-|-|
| `IsReady` | Whether nothing is missing |
| `Missing` | The families to contact and what to ask, the groups and buses that are short, and how many adults and seats to find |
| `Children` | Each child's decision on the trip, each activity and pickup, with the slips behind it |
| `Stops` | Each stop's groups and their adults, and what each child who misses the main activity does instead, and why |
| `Seating` | Each bus's list, and anyone who has no seat |
| `Teams` | If the trip is in teams, each chaperone's bus, children and handovers |
| `Unmatched` | If the trip is in teams, the attending children whose wish isn't their chaperone |

Your program has two duties that the small caller shows. If it reads slips from JSON, it has to refuse a key that's given twice, since Go keeps the last one and so can lose a no. And it has to escape line breaks when it prints a pickup name, which is a guardian's own text.

`go doc -all ./fieldtrip` in hosts/go describes every field, and NOTES.md has the finer rules. A plan for 1,000 children and 20 activities takes about 0.1 s, and one for 10,000 about 1.2 s, or 1.4 s in teams.

## Entering the records
**Dates.** A trip has to say when its slips went out, in `SentOut` (`sent_out` in JSON). Give the start of that day, in the time zone that you use for the slips' dates, so that a slip which is signed on the same day counts. A slip that's dated before `SentOut` or after `AsOf` is a mistake, and stops the plan. `SentOut` may be later than `AsOf`, so you can plan before any slip goes out.

**Slips from the same day.** A slip that's dated exactly midnight, in the time zone that it's written in, has only a date. A slip with any other time doesn't replace it unless it's dated at least 24 hours later. Until then both stand, as two slips with the same date do, so if they disagree, the question is unresolved. That goes for the trip, each activity and pickup. If you know the order of two slips from one day, enter a time on both. Don't convert a date to another time zone before you pass it in, since it would no longer be midnight.

**IDs.** Two IDs in one list that differ only in case, outer spaces or characters that can't be seen are refused as a repeat. So "mr. bell " repeats "Mr. Bell", with or without a pasted zero-width space, empty Braille cell (U+2800) or placeholder for a picture (U+FFFC). A reference to a child, a guardian, a volunteer or an activity has to match its ID exactly, and plans give IDs as they were written.

**Case and accents.** Wherever case is ignored, I, i, ı and İ are one letter, so "YILMAZ" repeats "Yılmaz". Accents and other marks on Greek letters are ignored too, so "ΜΑΡΙΑ" repeats "Μαρία". Other accents still count, so "Élodie" and "ELODIE" are two people.

**Activities.** Several stops may offer one activity, and one answer covers them all, but they have to write its ID exactly alike. The first sets the spelling, so "Boat" is refused as a repeat if an earlier stop has "boat".

**Pickup.** These entries mean that no other adult may pick the child up, ignoring case, outer spaces and characters that can't be seen: `-`, `N/A`, `NA`, `no`, `none`, `nobody` and `no one`. Only a whole entry counts, so "Nona Park" and "N/A." are names, and an adult who's called Na needs a full name. When a signed no stands and nothing contradicts it, pickup is `refused`, no adult is given and nobody is contacted about it. The small caller prints that as "guardians only". An empty box replaces nothing.

## How slips are read
Each question is settled separately. A guardian's signed answer replaces their own earlier ones, and a blank replaces nothing. The answer is yes if some guardian's last word is a signed yes, and no guardian's is a no, signed or not. A child attends if that's so for the trip itself, and they aren't absent.

## Promised places
To keep a place that the office has promised, list the child's exact ID in that stop's `Promised` (`promised` in JSON). They're placed in its main activity before anyone else, and the other children share what's left, even if one of them then sits out. A child who loses their place has the reason `no_room`. The list's order and repeats don't matter, and it has no effect on another stop's activities.

A promise never stands in for a signed yes, and no place is held for a child who lacks one or isn't attending. Nor does it raise a capacity. If more are promised than fit, the usual rules choose among them, and the rest have `no_room`. The plan can still be ready, so look for them among the stop's alternatives.

## Teams
Set `InTeams` (`in_teams` in JSON) to give each child one chaperone for the day. A team rides its chaperone's bus, and stays with them at each stop as far as permissions, supervision and group sizes allow. Teams don't change a child's activity, the buses and their adults, who has a seat, or what's missing, apart from group numbers.

A child's wish is the volunteer in their `Chaperone`, or else the first volunteer whose ID is exactly one of their guardians'. So give a parent the same ID in both lists. Wishes are granted in roster order while that volunteer's bus has seats, and the other children go to the smallest teams. Children in different teams can still share a bus or a group.

A handover names the group that a child is in whenever it isn't their chaperone's. The small caller prints a card for each team, with its handovers and pickup changes, and then lists the children who didn't get their wish. Neither keeps a plan from being ready.

## Limits
**Dates**
- A wrong date can't be detected if it's between `SentOut` and `AsOf`. So a no that's mistyped as an earlier day can lose to the yes that it took back.
- A slip that has only a date stands for 24 hours, even on the 25-hour day when the clocks go back. So a yes in that day's last hour replaces a no that has only the date.

**Names and IDs**
- Any pickup entry but the seven words for nobody is taken for a name, and replaces the guardian's earlier choice. That includes "No one else", "None.", "Same as before" and "TBD", so read the names in a plan.
- Other spellings of one person aren't detected. "Mr Bell" and "Mr. Bell" count as two adults, and so do IDs that differ only in a no-break space or a curly apostrophe.
- An iota under a Greek letter counts as the letter ι, so "ᾳ" is the same as "ΑΙ" and not as "Α".
- No more characters are added to those that can't be seen. Others that some fonts leave blank, such as U+FFF9 to U+FFFB, U+1D159 and U+13441, count as visible.
- A child's ID is accepted as a guardian's or a volunteer's, so nothing stops a child from being entered as their own signer or adult.
- If two children have the same ID, the first one's slips may be reported as `not_a_guardian` too. Correct the `duplicate_id` first.

**Places and teams**
- As few children sit out as possible, so a family that leaves the alternatives blank can win a place in a full activity from one that filled in the whole slip.
- The roster's order decides only among children who may do the same activities. So one new promise can move other children, even if it's for a child who already had the place.
- Teams can leave one child alone with one adult, where the same trip without teams doesn't. To rule that out, ask for two adults in every group.
- Teams can bring more adults to an activity than it needs, and its capacity counts only children.
- If a guardian is "park" and the volunteer is "Park", the child has no wish, and so isn't listed as unmatched.

**The Go package and the small caller**
- An office program doesn't build after `go mod vendor`, which leaves out the library's built files. Use `-replace` as shown above, without vendoring.
- The small caller separates IDs with commas, so an ID such as "Bell, Tom" reads as two people.

## What's proved
Once a trip has been read from JSON, it's refused exactly when its records have one of the mistakes that NOTES.md lists under Slips. The rules below hold for every plan that the Stet library returns. In teams, a few of them rest on the checks in the next section.

A guardian's *last word* on a question is any answer of theirs that they haven't replaced on a later signed slip. "Later" goes by the dates as they were entered. If a slip has only a date, one with a time in the next 24 hours doesn't count as later, so a yes in those hours never overrides a no that has only the date.

**Permissions**
- No plan is made from a slip, signed or not, that's dated before `SentOut` or after `AsOf`.
- A child is in an activity only if one of their guardians signed a yes for it, and each guardian who ever said no has signed a later yes. A child is in a group or on a bus only if that's so for the trip itself, and they aren't absent.
- No plan has two activities whose IDs count as the same but are written differently.
- Each child has a decision on the trip, on every activity and on pickup, which names just the slips that hold the last words on it. It's unanswered exactly when there are none, and it's conflicting if two guardians' last words disagree.
- The trip or an activity is granted exactly when the last words are all yes, and one is signed. It's refused exactly when they're all no, and one is signed.
- Pickup is granted exactly when the last words all name the same adult, and one is signed. It's refused exactly when they're all words for nobody, and one is signed.
- The plan gives an adult for pickup exactly when it's granted. The name comes from a signed slip, and is never blank or a word for nobody.
- While a guardian's last word on pickup is a word for nobody, signed or not, no adult is given. That covers only the seven entries listed above, so "No one else" is taken for a name.

**Groups and buses**
- Every attending child is in exactly one group at each stop, and no other child is in any.
- A stop's alternatives list exactly the children who aren't in its main activity, each with what their group does instead. A stop with no activities lists none.
- A group is ready exactly when it has the adults that its activity calls for, and it never has too many children. Only volunteers count, none is in two groups at a stop, and none is in an activity that they declined.
- No child is listed twice among the permissions, no adult fills two places at a stop or on the buses, and no bus is used twice, even under two IDs that count as the same.
- No bus is overfull, and a bus is ready exactly when it has its adults. Each attending child and each volunteer is listed once, on a bus or as having no seat.

**Teams**
- A child is in at most one team, and is on the same bus as its chaperone. In a ready plan in teams, every attending child has a team.
- At every stop, each child in a team is either in their chaperone's group, or in exactly one of the team's handovers, and never both. That handover names the group that they're in.
- A plan without teams lists no teams and no unmatched children.

**What's missing**
- A child's guardians are asked each question that NOTES.md calls for under Families, and no other.
- The groups and buses that are listed are exactly those that aren't ready, each with the adults that it lacks.
- The adults to find are those that the worst stop's groups lack, or that the buses lack if that's more. The seats to find are those that everyone, with those adults, needs beyond all of the trip's buses.
- A plan is ready exactly when nothing is missing, which is when every group and bus is ready, everyone has a seat, and no family is listed. Each child who isn't absent is then on a bus, or has a signed no for the trip.

**What the proofs leave out.** They stop at the Stet function `plan`, and don't show that it always returns. Nor do they cover which names and IDs count as the same, which are blank, or which mean nobody. Those are only tested, Turkish and Greek capitals included.

## What's checked on every call
Places are shared out by a graph library whose answer isn't proved, so it's checked each time. It's proved that a plan which passes the check keeps these rules:
- No activity has more children than its capacity, and one that's called off has no group.
- A child sits out, or has a later alternative, only if each earlier activity that they may do is full.
- A promised child who attends, and may do the stop's main activity, is in it, unless it's full and has only promised children. So a promised child never has the reason `no_room` while a child with no promise is in that activity.
- Each volunteer is in a group or is spare, and one who's spare declined the activity of every group that's short there.

In teams, these are checked too. The rules above about every child having a group, a bus and a team, and about the adults to find, then rest on them:
- Every child is put in a group, and no group is empty.
- Every child who has a seat is put in a team, or on a bus that has no adult.
- Keeping adults with their teams changes no activity's shortage, and leaves no willing adult spare beside a group that's short.

Indexes and arithmetic are checked too, where they aren't proved. If a check fails, `MakePlan` returns an error and no plan. That none fails is only tested.

## What's only tested
- That no reshuffle of the children would sit fewer out and keep as many promises, that no reshuffle of the volunteers would leave the groups less short, that the adults who are asked for are enough once they come, and who goes first when places, adults or seats are short.
- That the children who are left after the promises are placed by the usual rules, who goes first when too many are promised, and that a list's order and repeats don't matter.
- Who gets which chaperone, who's unmatched, that no other posting of the adults keeps teams together better, how a team's groups are formed, the order of the lists, and that teams leave the rest of the plan as it would be without them.
- That without teams, groups are as few and as even as they can be, and that the plan takes no more buses from the top of the list than it needs. Another choice of buses might need fewer.
- The reason for each alternative, the spelling of a pickup name, and that alternatives and a family's questions are in order and aren't repeated.
- That each mistake in the records is reported, with its kind and place.
- The JSON that carries a trip and its plan, including which slips have only a date, and that a missing date or a number out of range is refused. The Go package and the caller.

## Where things are
| Path | What's there |
|-|-|
| fieldtrip.stet | `plan`, its claims, and the export that Go calls |
| planning/ | A module for each step, with its tests. rules.stet and the end of each module spell out the claims, and proofs/ has lemmas |
| proved.stet | The harms that no plan does, in a guardian's terms |
| proofs/ | Proofs that `stet prove` saved, since they take long to find |
| tests/ | Random trips, checked against a plain model |
| hosts/go/ | The Go package and the small caller, whose tests test/hosts.sh runs |
