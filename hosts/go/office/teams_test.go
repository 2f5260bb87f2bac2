package main

import (
	"strings"
	"testing"

	"school.example/fieldtrips/fieldtrip"
	. "school.example/fieldtrips/internal/triptest"
)

func TestEachTeamHasACardAfterTheBuses(t *testing.T) {
	trip := TeamTrip()
	trip.Slips[Ada].Activities["boat"] = fieldtrip.No
	trip.Slips[Cleo].Activities["boat"] = fieldtrip.No
	ExpectEqual(t, MustPlan(t, trip).Teams[0], fieldtrip.Team{
		Chaperone: "Bell", Bus: "coach", Children: []string{"Ada", "Ben"},
		Handovers: []fieldtrip.Handover{{Stop: "harbor", Child: "Ada", Group: 1}},
	})
	expectInReport(t, trip, `
coach: ready
  Adults: Bell, Ito, Park
  Children: Ada, Ben, Cleo, Dev, Eli, Fay

Team of Bell, on coach
  Children: Ada, Ben
  At harbor: Ada goes to group 2 (pools), adults: Park
  Pickup, Ada: Aunt Jo

Team of Ito, on coach
  Children: Dev, Eli

Team of Park, on coach
  Children: Cleo, Fay
  At harbor: Fay goes to group 1 (boat), adults: Bell, Ito

Pickup changes
  Ada: Aunt Jo
`)
}

func TestACardSaysWhenAChildGoesToNoAdult(t *testing.T) {
	trip := TeamTrip()
	trip.Volunteers = []fieldtrip.Volunteer{{ID: "Bell"}, {ID: "Park"}}
	trip.Slips[Cleo].Activities["boat"] = fieldtrip.No
	trip.Slips[Cleo].Activities["pools"] = fieldtrip.No
	expectInReport(t, trip, "Team of Park, on coach\n  Children: Cleo, Eli, Fay\n"+
		"  At harbor: Cleo goes to group 2 (sitting out), adults: none\n")
}

func TestCardsComeBetweenTheUnseatedAndTheUnmatched(t *testing.T) {
	trip := TeamTrip()
	trip.Volunteers = []fieldtrip.Volunteer{{ID: "Park"}}
	trip.Buses = []fieldtrip.Bus{{ID: "van", Seats: 4, Adults: 1}, {ID: "car", Seats: 3, Adults: 1}}
	trip.Children[Fay].Chaperone = "Park"
	expectInReport(t, trip, `
Children without a seat
  Fay

Team of Park, on van
  Children: Ada, Ben, Cleo
  Pickup, Ada: Aunt Jo

Not with the chaperone they wished for
  Fay

Pickup changes
`)
}

func TestACardHasEachKindOfPickupChangeAndNoForgedLine(t *testing.T) {
	trip := TeamTrip()
	trip.Slips[Ada].Pickup = "Jo\n  Pickup, Ben: Al"
	trip.Slips[Dev].Pickup = "N/A"
	trip.Slips = append(trip.Slips, fieldtrip.Slip{
		ID: "late", Child: "Eli", Guardian: "Eli's mom", Dated: trip.AsOf, Pickup: "Rosa",
	})
	expectInReport(t, trip, "  Children: Ada, Ben\n  Pickup, Ada: Jo\\n  Pickup, Ben: Al\n\n")
	expectInReport(t, trip, "  Children: Dev, Eli\n"+
		"  Pickup, Dev: guardians only\n  Pickup, Eli: UNRESOLVED (unsigned)\n\n")
}

func TestAFileCanAskForTeamsAndAChaperone(t *testing.T) {
	got, err := runChanged(t, `"children": [`, `"in_teams": true, "children": [`,
		`{"id": "Ada Okafor",`, `{"id": "Ada Okafor", "chaperone": "Hana Park",`)
	if err != nil || !strings.Contains(got, "Team of Hana Park, on Minibus\n  Children: Ada Okafor, Cleo Park\n") {
		t.Errorf("error: %v, report:\n%s", err, got)
	}
}
