package fieldtrip_test

import (
	"fmt"
	"log"
	"time"

	"school.example/fieldtrips/fieldtrip"
)

// README.md has this example as a whole program.
func ExampleMakePlan() {
	now := time.Date(2027, time.January, 6, 9, 0, 0, 0, time.Local)
	rule := fieldtrip.Supervision{MaxChildren: 6, Adults: 2}
	plan, err := fieldtrip.MakePlan(fieldtrip.Trip{
		AsOf:     now,
		SentOut:  time.Date(2026, time.December, 14, 0, 0, 0, 0, time.Local),
		Children: []fieldtrip.Child{{ID: "ada", Guardians: []string{"ngozi"}}},
		Slips: []fieldtrip.Slip{{
			ID: "slip 1", Child: "ada", Guardian: "ngozi", Dated: now.AddDate(0, 0, -1), IsSigned: true,
			Trip:       fieldtrip.Yes,
			Activities: map[string]fieldtrip.Answer{"boat": fieldtrip.No, "beach": fieldtrip.Yes},
		}},
		Stops: []fieldtrip.Stop{{ID: "harbor", Activities: []fieldtrip.Activity{
			{ID: "boat", Supervision: rule},  // The main activity.
			{ID: "beach", Supervision: rule}, // Its alternative.
		}}},
		SittingOut: rule,
		Volunteers: []fieldtrip.Volunteer{{ID: "ms-ito"}},
		Buses:      []fieldtrip.Bus{{ID: "van", Seats: 8, Adults: 1}},
	})
	if err != nil {
		log.Fatal(err) // An *InvalidTripError lists the mistakes in the records.
	}
	group := plan.Stops[0].Groups[0]
	fmt.Println(group.Activity, group.Children, group.IsReady, plan.Missing.Adults)
	// Output: beach [ada] false 1
}
