package main

import (
	"strings"
	"testing"
	"time"

	"school.example/fieldtrips/fieldtrip"
)

// Each child's position on the roster, and among the slips.
const (
	ada = iota
	ben
	cleo
	dev
	eli
	fay
)

// Everyone may do everything, Cleo's guardian is a volunteer, and Aunt Jo picks Ada up.
func teamTrip() fieldtrip.Trip {
	fours := fieldtrip.Supervision{MaxChildren: 4, Adults: 1}
	trip := fieldtrip.Trip{
		AsOf:    midnight(2027, time.January, 6),
		SentOut: midnight(2026, time.December, 14),
		InTeams: true,
		Stops: []fieldtrip.Stop{
			{ID: "museum", Activities: []fieldtrip.Activity{{ID: "gallery", Supervision: fours}}},
			{ID: "harbor", Activities: []fieldtrip.Activity{
				{ID: "boat", Supervision: fieldtrip.Supervision{MaxChildren: 6, Adults: 2}},
				{ID: "pools", Supervision: fours},
			}},
		},
		SittingOut: fieldtrip.Supervision{MaxChildren: 6, Adults: 1},
		Volunteers: []fieldtrip.Volunteer{{ID: "Bell"}, {ID: "Ito"}, {ID: "Park"}},
		Buses:      []fieldtrip.Bus{{ID: "coach", Seats: 20, Adults: 1}},
	}
	for i, id := range []string{"Ada", "Ben", "Cleo", "Dev", "Eli", "Fay"} {
		guardian := id + "'s mom"
		if i == cleo {
			guardian = "Park"
		}
		yes := fieldtrip.Yes
		trip.Children = append(trip.Children, fieldtrip.Child{ID: id, Guardians: []string{guardian}})
		trip.Slips = append(trip.Slips, fieldtrip.Slip{
			ID: id + "'s slip", Child: id, Guardian: guardian, Dated: trip.SentOut, IsSigned: true,
			Trip: yes, Activities: map[string]fieldtrip.Answer{"gallery": yes, "boat": yes, "pools": yes},
		})
	}
	trip.Slips[ada].Pickup = "Aunt Jo"
	return trip
}

func TestEachTeamHasACardAfterTheBuses(t *testing.T) {
	trip := teamTrip()
	trip.Slips[ada].Activities["boat"] = fieldtrip.No
	trip.Slips[cleo].Activities["boat"] = fieldtrip.No
	expectEqual(t, mustPlan(t, trip).Teams[0], fieldtrip.Team{
		Chaperone: "Bell", Bus: "coach", Children: []string{"Ada", "Ben"},
		Handovers: []fieldtrip.Handover{{Stop: "harbor", Child: "Ada", Group: 1}},
	})
	expectInReport(t, trip, `
coach: ready
  Adults: Bell, Ito, Park
  Children: Ada, Ben, Cleo, Dev, Eli, Fay

Team of Bell, on coach
  Children: Ada, Ben
  At harbor: Ada goes to group 2 (pools), adults: Park
  Pickup, Ada: Aunt Jo

Team of Ito, on coach
  Children: Dev, Eli

Team of Park, on coach
  Children: Cleo, Fay
  At harbor: Fay goes to group 1 (boat), adults: Bell, Ito

Pickup changes
  Ada: Aunt Jo
`)
}

func TestACardSaysWhenAChildGoesToNoAdult(t *testing.T) {
	trip := teamTrip()
	trip.Volunteers = []fieldtrip.Volunteer{{ID: "Bell"}, {ID: "Park"}}
	trip.Slips[cleo].Activities["boat"] = fieldtrip.No
	trip.Slips[cleo].Activities["pools"] = fieldtrip.No
	expectInReport(t, trip, "Team of Park, on coach\n  Children: Cleo, Eli, Fay\n"+
		"  At harbor: Cleo goes to group 2 (sitting out), adults: none\n")
}

func TestCardsComeBetweenTheUnseatedAndTheUnmatched(t *testing.T) {
	trip := teamTrip()
	trip.Volunteers = []fieldtrip.Volunteer{{ID: "Park"}}
	trip.Buses = []fieldtrip.Bus{{ID: "van", Seats: 4, Adults: 1}, {ID: "car", Seats: 3, Adults: 1}}
	trip.Children[fay].Chaperone = "Park"
	expectInReport(t, trip, `
Children without a seat
  Fay

Team of Park, on van
  Children: Ada, Ben, Cleo
  Pickup, Ada: Aunt Jo

Not with the chaperone they wished for
  Fay

Pickup changes
`)
}

func TestACardHasEachKindOfPickupChangeAndNoForgedLine(t *testing.T) {
	trip := teamTrip()
	trip.Slips[ada].Pickup = "Jo\n  Pickup, Ben: Al"
	trip.Slips[dev].Pickup = "N/A"
	trip.Slips = append(trip.Slips, fieldtrip.Slip{
		ID: "late", Child: "Eli", Guardian: "Eli's mom", Dated: trip.AsOf, Pickup: "Rosa",
	})
	expectInReport(t, trip, "  Children: Ada, Ben\n  Pickup, Ada: Jo\\n  Pickup, Ben: Al\n\n")
	expectInReport(t, trip, "  Children: Dev, Eli\n"+
		"  Pickup, Dev: guardians only\n  Pickup, Eli: UNRESOLVED (unsigned)\n\n")
}

func TestAFileCanAskForTeamsAndAChaperone(t *testing.T) {
	got, err := runChanged(t, `"children": [`, `"in_teams": true, "children": [`,
		`{"id": "Ada Okafor",`, `{"id": "Ada Okafor", "chaperone": "Hana Park",`)
	if err != nil || !strings.Contains(got, "Team of Hana Park, on Minibus\n  Children: Ada Okafor, Cleo Park\n") {
		t.Errorf("error: %v, report:\n%s", err, got)
	}
}

func TestRecordsAreReadAlikeWithOrWithoutTeams(t *testing.T) {
	for _, inTeams := range []bool{true, false} {
		trip := teamTrip()
		trip.InTeams = inTeams
		trip.Slips[ada].Pickup = "N/A\u200b"
		expectPickup(t, mustPlan(t, trip), fieldtrip.Refused, "", "Ada's slip")

		trip.Children[ben].Chaperone = "bell"
		expectProblems(t, trip, `children[1].chaperone: unknown volunteer "bell"`)

		trip.Children[ben].Chaperone = ""
		trip.Volunteers = append(trip.Volunteers, fieldtrip.Volunteer{ID: "Bell\u200b"})
		expectProblems(t, trip, `volunteers[3]: duplicate id "Bell\u200b"`)
	}
}
