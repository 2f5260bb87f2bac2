package fieldtrip_test

import (
	"fmt"
	"math"
	"math/rand/v2"
	"testing"

	. "school.example/fieldtrips/fieldtrip"
	. "school.example/fieldtrips/internal/triptest"
)

// largeTrip has two slips for each child, with random answers, and five stops whose activities
// can't take everyone. It has plenty of adults and seats.
func largeTrip(children, activitiesPerStop int) Trip {
	random := rand.New(rand.NewPCG(1, 2))
	rule := Supervision{MaxChildren: 12, Adults: 2}
	capacity := children / activitiesPerStop
	trip := Trip{AsOf: day(9), SentOut: day(1), SittingOut: rule}

	var activities []string
	for s := range 5 {
		stop := Stop{ID: fmt.Sprint("stop ", s)}
		for a := range activitiesPerStop {
			id := fmt.Sprint("activity ", s, ".", a)
			activities = append(activities, id)
			stop.Activities = append(stop.Activities, Activity{ID: id, Supervision: rule, Capacity: &capacity})
		}
		trip.Stops = append(trip.Stops, stop)
	}
	for c := range children {
		child := Child{ID: fmt.Sprint("child ", c), Guardians: []string{fmt.Sprint("mom ", c), fmt.Sprint("dad ", c)}}
		trip.Children = append(trip.Children, child)
		for _, guardian := range child.Guardians {
			answers := map[string]Answer{}
			for _, id := range activities {
				answers[id] = []Answer{Yes, Yes, Yes, Blank, No}[random.IntN(5)]
			}
			trip.Slips = append(trip.Slips, Slip{
				ID: "from " + guardian, Child: child.ID, Guardian: guardian,
				Dated: day(1), IsSigned: true, Trip: Yes, Activities: answers,
			})
		}
	}
	for v := range children / 4 {
		declines := []string{activities[random.IntN(len(activities))]}
		trip.Volunteers = append(trip.Volunteers, Volunteer{ID: fmt.Sprint("adult ", v), Declines: declines})
	}
	for b := range children / 30 {
		trip.Buses = append(trip.Buses, Bus{ID: fmt.Sprint("bus ", b), Seats: 52, Adults: 2})
	}
	return trip
}

func TestAWholeDistrict(t *testing.T) {
	const children = 10_000
	plan := MustPlan(t, largeTrip(children, 4))
	ExpectEqual(t, plan.Missing.Adults+plan.Missing.Seats, 0)
	ExpectEqual(t, len(plan.Seating.Buses), 241) // 12,500 riders, at 52 each.
	for _, stop := range plan.Stops {
		placed := 0
		for _, group := range stop.Groups {
			placed += len(group.Children)
		}
		ExpectEqual(t, placed, children)
	}
}

func TestAWholeDistrictInTeams(t *testing.T) {
	const children = 10_000
	trip := largeTrip(children, 4)
	trip.InTeams = true
	for c := 0; c < children; c += 5 {
		trip.Children[c].Chaperone = trip.Volunteers[c/10].ID
	}
	plan := MustPlan(t, trip)
	ExpectEqual(t, plan.Missing.Adults+plan.Missing.Seats, 0)
	ExpectEqual(t, len(plan.Seating.Buses), 241)
	ExpectEqual(t, plan.Unmatched, []string{})
	inTeams := 0
	for _, team := range plan.Teams {
		inTeams += len(team.Children)
	}
	ExpectEqual(t, inTeams, children)
}

func TestAWholeDistrictWithPromises(t *testing.T) {
	const children = 10_000
	trip := largeTrip(children, 4)
	for s := range trip.Stops {
		// The first stop's promises all fit, and the last one's are for everyone.
		for _, child := range trip.Children[children-(s+1)*children/5:] {
			trip.Stops[s].Promised = append(trip.Stops[s].Promised, child.ID)
		}
	}
	for s, stop := range MustPlan(t, trip).Stops {
		promised := map[string]bool{}
		for _, id := range trip.Stops[s].Promised {
			promised[id] = true
		}
		main := trip.Stops[s].Activities[0]
		placed, unpromised, broken := 0, 0, 0
		for _, group := range stop.Groups {
			for _, id := range group.Children {
				if group.Activity == main.ID {
					placed++
					if !promised[id] {
						unpromised++
					}
				}
			}
		}
		for _, other := range stop.Alternatives {
			if promised[other.Child] && other.Reason == ReasonNoRoom {
				broken++
			}
		}
		ExpectEqual(t, placed, *main.Capacity)
		ExpectEqual(t, min(unpromised, broken), 0)
	}
}

func TestTheLargestNumbers(t *testing.T) {
	const most = math.MaxUint32
	capacity := most
	trip := harborTrip()
	trip.Stops[0].Activities[0] = Activity{ID: "boat", Supervision: Supervision{most, most}, Capacity: &capacity}
	trip.Buses = []Bus{{ID: "one", Seats: most, Adults: most - 1}, {ID: "two", Seats: most, Adults: most - 1}}
	for _, trip.InTeams = range []bool{false, true} {
		plan := MustPlan(t, trip)
		ExpectEqual(t, plan.Missing.Adults, 2*(most-1)-len(trip.Volunteers))
		ExpectEqual(t, plan.Missing.Seats, 0)
	}
}

func BenchmarkASchool(b *testing.B) {
	trip := largeTrip(1_000, 4)
	for b.Loop() {
		if _, err := MakePlan(trip); err != nil {
			b.Fatal(err)
		}
	}
}
