package fieldtrip_test

import (
	"testing"
	"time"

	. "school.example/fieldtrips/fieldtrip"
	. "school.example/fieldtrips/internal/triptest"
)

// These tests are about the dates on Ada's slips, and which slips they leave standing.

func dated(t *testing.T, written string, slip Slip) Slip {
	t.Helper()
	if err := slip.Dated.UnmarshalText([]byte(written)); err != nil {
		t.Fatal(err)
	}
	return slip
}

// planBoat plans the trip with slips s2 and s3, which answer on the boat.
func planBoat(t *testing.T, s2 Answer, s2Dated string, s3 Answer, s3Dated string) *Plan {
	t.Helper()
	return MustPlan(t, AdasTrip(
		dated(t, s2Dated, LaterSlip("s2", "Ngozi", Boat(s2), "")),
		dated(t, s3Dated, LaterSlip("s3", "Ngozi", Boat(s3), "")),
	))
}

func expectBoat(t *testing.T, plan *Plan, status Status, slips ...string) {
	t.Helper()
	ExpectEqual(t, plan.Children[0].Activities["boat"], Decision{Status: status, Slips: slips})
}

// expectConflict checks that all that's missing is the family's answer on s2 and s3.
func expectConflict(t *testing.T, plan *Plan, topic Topic, activity string) {
	t.Helper()
	decision := Decision{Status: Conflicting, Slips: []string{"s2", "s3"}}
	need := Need{Child: "Ada", Topic: topic, Activity: activity, Decision: decision}
	family := Family{Guardians: []string{"Ngozi", "Obi"}, Needs: []Need{need}}
	ExpectEqual(t, plan.Missing.Families, []Family{family})
	ExpectEqual(t, plan.Missing.Adults+plan.Missing.Seats, 0)
	ExpectEqual(t, plan.IsReady, false)
}

func TestANoWithTheWrongYearIsNotLost(t *testing.T) {
	no := LaterSlip("s2", "Ngozi", Boat(No), "")
	plan := MustPlan(t, AdasTrip(no))
	ExpectEqual(t, plan.Children[0].Activities["boat"].Status, Refused)
	ExpectReady(t, plan, "")

	no.Dated = Midnight(2026, time.January, 4)
	for _, no.IsSigned = range []bool{true, false} {
		ExpectProblems(t, AdasTrip(no), `slips[1].dated: dated too early "2026-01-04T00:00:00.000Z"`)
	}
}

func TestASlipMayBeDatedAsTheSlipsWentOut(t *testing.T) {
	trip := AdasTrip()
	trip.Slips[0].Dated = time.Date(2026, time.December, 13, 19, 0, 0, 0, time.FixedZone("", -5*60*60))
	ExpectReady(t, MustPlan(t, trip), "boat")

	trip.Slips[0].Dated = trip.Slips[0].Dated.Add(-time.Second)
	ExpectProblems(t, trip, `slips[0].dated: dated too early "2026-12-13T23:59:59.000Z"`)
}

func TestANoWithOnlyADateConflictsWithThatMorningsYes(t *testing.T) {
	for _, zone := range []string{"Z", "-05:00"} {
		plan := planBoat(t, Yes, "2027-01-04T09:00:00"+zone, No, "2027-01-04T00:00:00"+zone)
		expectBoat(t, plan, Conflicting, "s2", "s3")
		expectConflict(t, plan, TopicActivity, "boat")
		group := plan.Stops[0].Groups[0]
		ExpectEqual(t, group.Activity, "")
		ExpectEqual(t, group.Children, []string{"Ada"})
		ExpectEqual(t, group.Adults, []string{"Bell"})
	}

	plan := planBoat(t, Yes, "2027-01-04T09:00:00Z", No, "2027-01-04T15:00:00Z")
	expectBoat(t, plan, Refused, "s3")
	ExpectReady(t, plan, "")
}

func TestANoWithOnlyADateStandsFor24Hours(t *testing.T) {
	plan := planBoat(t, No, "2027-01-04T00:00:00Z", Yes, "2027-01-04T23:59:59Z")
	expectBoat(t, plan, Conflicting, "s2", "s3")

	for no, yeses := range map[string][]string{
		"2027-01-04T00:00:00Z": {"2027-01-05T00:00:00Z", "2027-01-04T19:00:00-05:00"},
		"2027-01-04T00:00:01Z": {"2027-01-04T09:00:00Z"},
	} {
		for _, yes := range yeses {
			expectBoat(t, planBoat(t, No, no, Yes, yes), Granted, "s3")
		}
	}
}

func TestANoWithOnlyADateOutlastsTheYesesAroundIt(t *testing.T) {
	no := LaterSlip("s2", "Ngozi", Boat(No), "")
	yes := dated(t, "2027-01-04T09:00:00Z", LaterSlip("s3", "Ngozi", Boat(Yes), ""))
	noAgain := dated(t, "2027-01-04T15:00:00Z", LaterSlip("s4", "Ngozi", Boat(No), ""))
	plan := MustPlan(t, AdasTrip(no, yes, noAgain))
	expectBoat(t, plan, Refused, "s2", "s4")
	ExpectReady(t, plan, "")
	ExpectEqual(t, plan.Stops[0].Groups[0].Adults, []string{"Bell"})

	expectBoat(t, planBoat(t, No, "2027-01-04T00:00:00Z", Yes, "2027-01-03T23:59:59Z"), Refused, "s2")
}

func TestADateStandsFor24HoursEvenWhenTheClocksGoBack(t *testing.T) {
	planWithYesAt := func(written string) *Plan {
		trip := AdasTrip(
			dated(t, "2026-11-01T00:00:00-04:00", LaterSlip("s2", "Ngozi", Boat(No), "")),
			dated(t, written, LaterSlip("s3", "Ngozi", Boat(Yes), "")),
		)
		trip.SentOut = Midnight(2026, time.October, 1)
		trip.Slips[0].Dated = trip.SentOut
		return MustPlan(t, trip)
	}
	expectBoat(t, planWithYesAt("2026-11-01T22:59:59-05:00"), Conflicting, "s2", "s3")
	expectBoat(t, planWithYesAt("2026-11-01T23:00:00-05:00"), Granted, "s3")
}

func TestANoToTheTripWithOnlyADateConflictsWithThatMorningsYes(t *testing.T) {
	yes := dated(t, "2027-01-04T09:00:00Z", LaterSlip("s2", "Ngozi", nil, ""))
	no := LaterSlip("s3", "Ngozi", nil, "")
	yes.Trip, no.Trip = Yes, No
	plan := MustPlan(t, AdasTrip(yes, no))
	ExpectEqual(t, plan.Children[0].IsAttending, false)
	expectConflict(t, plan, TopicTrip, "")
}

func TestAPickupWithOnlyADateStandsBesideThatMornings(t *testing.T) {
	rex := dated(t, "2027-01-04T09:00:00Z", LaterSlip("s2", "Ngozi", nil, "Rex"))
	plan := MustPlan(t, AdasTrip(rex, LaterSlip("s3", "Ngozi", nil, "nobody")))
	ExpectPickup(t, plan, Conflicting, "", "s2", "s3")
	expectConflict(t, plan, TopicPickup, "")

	plan = MustPlan(t, AdasTrip(rex, LaterSlip("s3", "Ngozi", nil, "Rex")))
	ExpectPickup(t, plan, Granted, "Rex", "s2", "s3")
	ExpectReady(t, plan, "boat")
}

func TestAPickupWithOnlyADateCountsAsMidnightForItsSpelling(t *testing.T) {
	capitals := dated(t, "2027-01-04T09:00:00Z", LaterSlip("s2", "Ngozi", nil, "REX"))
	plan := MustPlan(t, AdasTrip(capitals, LaterSlip("s3", "Ngozi", nil, "Rex")))
	ExpectPickup(t, plan, Granted, "REX", "s2", "s3")
	ExpectReady(t, plan, "boat")
}
