package fieldtrip_test

import (
	"errors"
	"testing"
	"time"

	. "school.example/fieldtrips/fieldtrip"
	. "school.example/fieldtrips/internal/triptest"
)

func day(number int) time.Time { return time.Date(2027, time.March, number, 0, 0, 0, 0, time.UTC) }

// Ann may do everything. Bo's guardians disagree about the boat, and Cy's slip isn't signed.
func harborTrip() Trip {
	all := func() map[string]Answer { return map[string]Answer{"boat": Yes, "beach": Yes} }
	return Trip{
		AsOf:    day(9),
		SentOut: day(1),
		Children: []Child{
			{ID: "ann", Guardians: []string{"ida"}},
			{ID: "bo", Guardians: []string{"jan", "kim"}},
			{ID: "cy", Guardians: []string{"lee"}},
		},
		Slips: []Slip{
			{ID: "1", Child: "ann", Guardian: "ida", Dated: day(1), IsSigned: true, Trip: Yes, Activities: all(), Pickup: "Tía Inés"},
			{ID: "2", Child: "bo", Guardian: "jan", Dated: day(2), IsSigned: true, Trip: Yes, Activities: all()},
			{ID: "3", Child: "bo", Guardian: "kim", Dated: day(1), IsSigned: true, Activities: map[string]Answer{"boat": No, "beach": Blank}},
			{ID: "4", Child: "cy", Guardian: "lee", Dated: day(1), Trip: Yes, Activities: all()},
		},
		Stops: []Stop{{ID: "harbor", Activities: []Activity{
			{ID: "boat", Supervision: Supervision{MaxChildren: 6, Adults: 2}},
			{ID: "beach", Supervision: Supervision{MaxChildren: 8, Adults: 1}},
		}}},
		SittingOut: Supervision{MaxChildren: 10, Adults: 1},
		Volunteers: []Volunteer{{ID: "uma", Declines: []string{"boat"}}, {ID: "vic"}},
		Buses:      []Bus{{ID: "van", Seats: 8, Adults: 1}},
	}
}

func TestPermissions(t *testing.T) {
	children := MustPlan(t, harborTrip()).Children
	ExpectEqual(t, children[0].Pickup, Pickup{Decision{Granted, []string{"1"}}, "Tía Inés"})
	ExpectEqual(t, children[1], Permissions{
		Child:       "bo",
		IsAttending: true,
		Trip:        Decision{Granted, []string{"2"}},
		Activities: map[string]Decision{
			"boat":  {Conflicting, []string{"2", "3"}},
			"beach": {Granted, []string{"2"}},
		},
		Pickup: Pickup{Decision: Decision{Unanswered, []string{}}},
	})
	ExpectEqual(t, children[2].Trip.Status, Unsigned)
}

func TestGroups(t *testing.T) {
	ExpectEqual(t, MustPlan(t, harborTrip()).Stops, []StopPlan{{
		Stop: "harbor",
		Groups: []Group{
			{Activity: "boat", Children: []string{"ann"}, Adults: []string{"vic"}, AdultsMissing: 1},
			{Activity: "beach", Children: []string{"bo"}, Adults: []string{"uma"}, IsReady: true},
		},
		Alternatives: []Alternative{{Child: "bo", Reason: ReasonConflicting, Activity: "beach"}},
		SpareAdults:  []string{},
	}})
}

func TestReasonsForAnAlternative(t *testing.T) {
	for want, change := range map[Reason]func(*Trip){
		ReasonRefused:    func(trip *Trip) { trip.Slips[0].Activities["boat"] = No },
		ReasonUnanswered: func(trip *Trip) { trip.Slips[0].Activities["boat"] = Blank },
		ReasonUnsigned: func(trip *Trip) {
			trip.Slips = append(trip.Slips, Slip{ID: "5", Child: "ann", Guardian: "ida", Dated: day(2), Activities: map[string]Answer{"boat": No}})
		},
	} {
		trip := harborTrip()
		change(&trip)
		ExpectEqual(t, MustPlan(t, trip).Stops[0].Alternatives[0], Alternative{"ann", want, "beach"})
	}
}

func TestDisputedPickup(t *testing.T) {
	trip := harborTrip()
	trip.Slips[1].Pickup = "Rosa"
	trip.Slips[2].Pickup = "Aunt Jo"
	plan := MustPlan(t, trip)
	disputed := Decision{Conflicting, []string{"2", "3"}}
	ExpectEqual(t, plan.Children[1].Pickup, Pickup{Decision: disputed})
	ExpectEqual(t, plan.Missing.Families[0].Needs[1], Need{"bo", TopicPickup, "", disputed})
}

func TestAdultsWithoutSeats(t *testing.T) {
	trip := harborTrip()
	trip.Buses = nil
	ExpectEqual(t, MustPlan(t, trip).Seating, Seating{
		Buses:                []BusList{},
		ChildrenWithoutSeats: []string{"ann", "bo"},
		AdultsWithoutSeats:   []string{"uma", "vic"},
	})
}

func TestCapacityOfZeroIsNotUnlimited(t *testing.T) {
	trip := harborTrip()
	trip.Stops[0].Activities[0].Capacity = new(int)
	trip.Slips[0].Activities["beach"] = No
	stop := MustPlan(t, trip).Stops[0]
	ExpectEqual(t, stop.Alternatives[0], Alternative{Child: "ann", Reason: ReasonNoRoom})
	ExpectEqual(t, stop.Groups[1], Group{Children: []string{"ann"}, Adults: []string{"vic"}, IsReady: true})
}

func TestWhatIsMissing(t *testing.T) {
	trip := harborTrip()
	trip.Buses[0] = Bus{ID: "van", Seats: 4, Adults: 3}
	plan := MustPlan(t, trip)
	ExpectEqual(t, plan.IsReady, false)
	ExpectEqual(t, plan.Seating, Seating{
		Buses:                []BusList{{Bus: "van", Children: []string{"ann"}, Adults: []string{"uma", "vic"}, AdultsMissing: 1}},
		ChildrenWithoutSeats: []string{"bo"},
		AdultsWithoutSeats:   []string{},
	})
	unsigned := Decision{Unsigned, []string{"4"}}
	ExpectEqual(t, plan.Missing, Missing{
		Families: []Family{
			{[]string{"jan", "kim"}, []Need{{"bo", TopicActivity, "boat", Decision{Conflicting, []string{"2", "3"}}}}},
			{[]string{"lee"}, []Need{
				{"cy", TopicTrip, "", unsigned},
				{"cy", TopicActivity, "boat", unsigned},
				{"cy", TopicActivity, "beach", unsigned},
			}},
		},
		Groups: []ShortGroup{{Stop: "harbor", Group: 0, Activity: "boat", Adults: 1}},
		Buses:  []ShortBus{{Bus: "van", Adults: 1}},
		Adults: 1,
		Seats:  1,
	})
}

func TestDatesAreComparedAsInstants(t *testing.T) {
	trip := harborTrip()
	trip.AsOf = day(9).Add(123456789 * time.Nanosecond)
	trip.Slips[0].Dated = day(1).Add(9 * time.Hour)
	// Its clock reads earlier than the first slip's, but it was signed an hour after.
	later := trip.Slips[0].Dated.Add(time.Hour).In(time.FixedZone("", -5*60*60))
	trip.Slips = append(trip.Slips, Slip{ID: "5", Child: "ann", Guardian: "ida", Dated: later, IsSigned: true, Trip: No})
	ExpectEqual(t, MustPlan(t, trip).Children[0].Trip.Status, Refused)
}

func TestMistakes(t *testing.T) {
	for _, c := range []struct {
		kind   ProblemKind
		path   string
		change func(*Trip)
	}{
		{Malformed, "as_of", func(trip *Trip) { *trip = Trip{SentOut: trip.SentOut, SittingOut: trip.SittingOut} }},
		{Malformed, "sent_out", func(trip *Trip) { trip.SentOut = time.Time{} }},
		{Malformed, "slips[2].dated", func(trip *Trip) { trip.Slips[2].Dated = time.Time{} }},
		{Malformed, "slips[0].trip", func(trip *Trip) { trip.Slips[0].Trip = "Y" }},
		{Malformed, "sitting_out.adults", func(trip *Trip) { trip.SittingOut.Adults = 0 }},
		{Malformed, "buses[0].seats", func(trip *Trip) { trip.Buses[0].Seats = -1 }},
		{BlankID, "buses[0]", func(trip *Trip) { trip.Buses[0].ID = "" }},
		{DamagedText, "volunteers[1]", func(trip *Trip) { trip.Volunteers[1].ID = "Jos\xe9" }},
		{DuplicateID, "slips[1]", func(trip *Trip) { trip.Slips[1].ID = "1" }},
		{NoGuardian, "children[3].guardians", func(trip *Trip) { trip.Children = append(trip.Children, Child{ID: "di"}) }},
		{UnknownChild, "slips[0].child", func(trip *Trip) { trip.Slips[0].Child = "Ann" }},
		{NotAGuardian, "slips[0].guardian", func(trip *Trip) { trip.Slips[0].Guardian = "jan" }},
		{UnknownActivity, "slips[0].activities", func(trip *Trip) { trip.Slips[0].Activities["baot"] = No }},
		{UnknownVolunteer, "children[1].chaperone", func(trip *Trip) { trip.Children[1].Chaperone = "Uma" }},
		{DatedInFuture, "slips[0].dated", func(trip *Trip) { trip.Slips[0].Dated = day(10) }},
		{DatedTooEarly, "slips[0].dated", func(trip *Trip) { trip.Slips[0].Dated = day(0) }},
	} {
		trip := harborTrip()
		c.change(&trip)
		plan, err := MakePlan(trip)
		var invalid *InvalidTripError
		if plan != nil || !errors.As(err, &invalid) || len(invalid.Problems) != 1 ||
			invalid.Problems[0].Kind != c.kind || invalid.Problems[0].Path != c.path {
			t.Errorf("want just %s at %s, got: %v", c.kind, c.path, err)
		}
	}
}

func TestSeveralMistakesAreReportedAtOnce(t *testing.T) {
	trip := harborTrip()
	trip.Slips[0].Child = "Ann"
	trip.Slips[1].Dated = day(10)
	plan, err := MakePlan(trip)
	ExpectEqual(t, plan, nil)
	ExpectEqual[error](t, err, &InvalidTripError{[]Problem{
		{UnknownChild, "slips[0].child", "Ann"},
		{DatedInFuture, "slips[1].dated", "2027-03-10T00:00:00.000Z"},
	}})
}

func TestTheOrderOfTheMistakes(t *testing.T) {
	trip := AdasTrip(LaterSlip("s2", "Rex", map[string]Answer{"baot": No}, ""))
	trip.Slips[1].Dated = Midnight(2027, time.January, 8)
	trip.Volunteers[1].ID = "BELL"
	trip.Children[0].Chaperone = "Ito"
	trip.Stops[0].Promised = []string{"Ben"}
	ExpectProblems(t, trip,
		`volunteers[1]: duplicate id "BELL"`,
		`children[0].chaperone: unknown volunteer "Ito"`,
		`slips[1].activities: unknown activity "baot"`,
		`stops[0].promised[0]: unknown child "Ben"`,
		`slips[1].guardian: not a guardian "Rex"`,
		`slips[1].dated: dated in future "2027-01-08T00:00:00.000Z"`,
	)
}

func TestCallsAtTheSameTime(t *testing.T) {
	for _, name := range []string{"Ada", "Ben", "Cal", "Dee", "Eli", "Fay"} {
		trip := harborTrip()
		trip.Slips[0].Pickup = name
		want := MustPlan(t, trip)
		t.Run(name, func(t *testing.T) {
			t.Parallel()
			for range 200 {
				ExpectEqual(t, MustPlan(t, trip), want)
			}
		})
	}
}
