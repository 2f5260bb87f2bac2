// Package triptest has the trips and checks that the library's tests and the caller's tests share.
package triptest

import (
	"time"

	"school.example/fieldtrips/fieldtrip"
)

func Midnight(year int, month time.Month, day int) time.Time {
	return time.Date(year, month, day, 0, 0, 0, 0, time.UTC)
}

func Boat(answer fieldtrip.Answer) map[string]fieldtrip.Answer {
	return map[string]fieldtrip.Answer{"boat": answer}
}

// AdasTrip has one child, and these slips after s1. That one is Ngozi's, allows the trip and the
// boat, and names Aunt Jo. With no others, nothing is missing.
func AdasTrip(more ...fieldtrip.Slip) fieldtrip.Trip {
	first := fieldtrip.Slip{
		ID: "s1", Child: "Ada", Guardian: "Ngozi", Dated: Midnight(2026, time.December, 15), IsSigned: true,
		Trip: fieldtrip.Yes, Activities: Boat(fieldtrip.Yes), Pickup: "Aunt Jo",
	}
	return fieldtrip.Trip{
		AsOf:     Midnight(2027, time.January, 7),
		SentOut:  Midnight(2026, time.December, 14),
		Children: []fieldtrip.Child{{ID: "Ada", Guardians: []string{"Ngozi", "Obi"}}},
		Slips:    append([]fieldtrip.Slip{first}, more...),
		Stops: []fieldtrip.Stop{{ID: "harbor", Activities: []fieldtrip.Activity{
			{ID: "boat", Supervision: fieldtrip.Supervision{MaxChildren: 6, Adults: 2}},
		}}},
		SittingOut: fieldtrip.Supervision{MaxChildren: 6, Adults: 1},
		Volunteers: []fieldtrip.Volunteer{{ID: "Bell"}, {ID: "Ito"}},
		Buses:      []fieldtrip.Bus{{ID: "van", Seats: 8, Adults: 1}},
	}
}

// LaterSlip is signed, and dated after s1.
func LaterSlip(id, guardian string, activities map[string]fieldtrip.Answer, pickup string) fieldtrip.Slip {
	return fieldtrip.Slip{
		ID: id, Child: "Ada", Guardian: guardian, Dated: Midnight(2027, time.January, 4), IsSigned: true,
		Activities: activities, Pickup: pickup,
	}
}

// Each child's position on TeamTrip's roster, and among its slips.
const (
	Ada = iota
	Ben
	Cleo
	Dev
	Eli
	Fay
)

// TeamTrip has six children in teams. Everyone may do everything, Cleo's guardian is a volunteer,
// and Aunt Jo picks Ada up.
func TeamTrip() fieldtrip.Trip {
	fours := fieldtrip.Supervision{MaxChildren: 4, Adults: 1}
	trip := fieldtrip.Trip{
		AsOf:    Midnight(2027, time.January, 6),
		SentOut: Midnight(2026, time.December, 14),
		InTeams: true,
		Stops: []fieldtrip.Stop{
			{ID: "museum", Activities: []fieldtrip.Activity{{ID: "gallery", Supervision: fours}}},
			{ID: "harbor", Activities: []fieldtrip.Activity{
				{ID: "boat", Supervision: fieldtrip.Supervision{MaxChildren: 6, Adults: 2}},
				{ID: "pools", Supervision: fours},
			}},
		},
		SittingOut: fieldtrip.Supervision{MaxChildren: 6, Adults: 1},
		Volunteers: []fieldtrip.Volunteer{{ID: "Bell"}, {ID: "Ito"}, {ID: "Park"}},
		Buses:      []fieldtrip.Bus{{ID: "coach", Seats: 20, Adults: 1}},
	}
	for i, id := range []string{"Ada", "Ben", "Cleo", "Dev", "Eli", "Fay"} {
		guardian := id + "'s mom"
		if i == Cleo {
			guardian = "Park"
		}
		yes := fieldtrip.Yes
		trip.Children = append(trip.Children, fieldtrip.Child{ID: id, Guardians: []string{guardian}})
		trip.Slips = append(trip.Slips, fieldtrip.Slip{
			ID: id + "'s slip", Child: id, Guardian: guardian, Dated: trip.SentOut, IsSigned: true,
			Trip: yes, Activities: map[string]fieldtrip.Answer{"gallery": yes, "boat": yes, "pools": yes},
		})
	}
	trip.Slips[Ada].Pickup = "Aunt Jo"
	return trip
}
