# Field Trip Groups
Turns returned permission slips into activity groups, chaperone assignments and bus lists, with a list of exactly what is still missing. It's a library for a school's Go office program, written in Stet and called through cgo. It stores and prints nothing, so call it again with all the slips whenever something changes.

## Build it and try it
You need Stet, Go 1.24 or later, and a C compiler.

    stet release fieldtrip.stet --lib c -o hosts/go/fieldtrip/lib
    cd hosts/go
    go run ./office office/testdata/harbor.json
    go test ./...

The small caller in hosts/go/office prints [this report](hosts/go/office/testdata/harbor.txt). To use the library in your own Go module, once it's built:

    go mod edit -require school.example/fieldtrips@v0.0.0 -replace school.example/fieldtrips=PATH/TO/hosts/go

Then import `school.example/fieldtrips/fieldtrip`, which has one function:

```go
now := time.Now()
rule := fieldtrip.Supervision{MaxChildren: 6, Adults: 2}
plan, err := fieldtrip.MakePlan(fieldtrip.Trip{
	AsOf:     now,
	Children: []fieldtrip.Child{{ID: "ada", Guardians: []string{"ngozi"}}},
	Slips: []fieldtrip.Slip{{
		ID: "slip 1", Child: "ada", Guardian: "ngozi", Dated: now.AddDate(0, 0, -1), IsSigned: true,
		Trip:       fieldtrip.Yes,
		Activities: map[string]fieldtrip.Answer{"boat": fieldtrip.No, "beach": fieldtrip.Yes},
	}},
	Stops: []fieldtrip.Stop{{ID: "harbor", Activities: []fieldtrip.Activity{
		{ID: "boat", Supervision: rule},  // The main activity.
		{ID: "beach", Supervision: rule}, // Its alternative.
	}}},
	SittingOut: rule,
	Volunteers: []fieldtrip.Volunteer{{ID: "ms-ito"}},
	Buses:      []fieldtrip.Bus{{ID: "van", Seats: 8, Adults: 1}},
})
if err != nil {
	log.Fatal(err) // An *InvalidTripError lists the mistakes in the records.
}
group := plan.Stops[0].Groups[0]
fmt.Println(group.Activity, group.Children, group.IsReady, plan.Missing.Adults)
// Output: beach [ada] false 1
```

| The plan's | Has |
|-|-|
| `IsReady` | Whether nothing is missing |
| `Missing` | The families to contact and what to ask, the groups and buses that are short, and how many adults and seats to find |
| `Children` | Each child's decision on the trip, each activity and pickup, with the slips behind it |
| `Stops` | Each stop's groups and their adults, and what each child who misses the main activity does instead, and why |
| `Seating` | Each bus's list, and anyone who has no seat |

`go doc -all ./fieldtrip` in hosts/go describes every field, and NOTES.md has the finer rules. A plan for 1,000 children and 20 activities takes about 0.1 s, and one for 10,000 about 1.2 s.

## How slips are read
Each question is settled separately. A guardian's signed answer replaces their own earlier ones, and a blank replaces nothing. The answer is yes if some guardian's last word is a signed yes, and no guardian's is a no, signed or not. A child attends if that's so for the trip itself, and they aren't absent.

## What's proved
These hold for every plan that the Stet library returns:
- A child is in an activity only if one of their guardians signed a yes for it, and each guardian who ever said no has signed a later yes.
- The trip or an activity is granted exactly when the answer is yes by the rule above. If two guardians' last words on it disagree, it's reported as conflicting.
- Every attending child is in exactly one group at each stop, and no other child is in any.
- A group is ready exactly when it has the adults that its activity calls for, and it never has too many children. Only volunteers count, none is in two groups at a stop, and none is in an activity that they declined.
- No bus is overfull, and a bus is ready exactly when it has its adults. Each attending child and each volunteer is listed once, on a bus or as having no seat.
- An adult is named for pickup only if a signed slip has that name, and any guardian who named someone else has signed a later pickup answer.
- A plan is ready only if every group and bus is, everyone has a seat, and no family is listed to contact.

## What's only tested
- That the list of what's missing is exact: which families are on it, and the counts of adults and seats.
- That activities stay within their capacity, that as few children sit out as possible, and that groups and buses are as few as they should be.
- The reasons that are given for an alternative, whether a question is refused, unanswered or unsigned, and that a pickup with no dispute is granted.
- That sound records are accepted, and that each mistake is reported. It's proved that a repeated child or volunteer, or a slip that isn't from the child's guardian, is refused.
- The JSON that carries a trip and its plan, the Go package and the caller.

Indexes and arithmetic are checked at run time where they aren't proved. If a check fails, `MakePlan` returns an error and no plan.

## Where things are
| Path | What's there |
|-|-|
| fieldtrip.stet | `plan`, its claims, and the export that Go calls |
| planning/ | A module for each step, with its tests. rules.stet spells out the claims |
| proved.stet | The claim that nobody is placed against a no |
| tests/ | Random trips, checked against a plain model |
| hosts/go/ | The Go package and the small caller, whose tests test/hosts.sh runs |
