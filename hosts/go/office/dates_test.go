package main

import (
	"testing"
	"time"

	"school.example/fieldtrips/fieldtrip"
)

// These tests are about two of Ngozi's slips from one day, of which one has only a date.

// bellAndItosTrip is Ada's trip, planned on 7 January.
func bellAndItosTrip(more ...fieldtrip.Slip) fieldtrip.Trip {
	trip := adasTrip(more...)
	trip.AsOf = midnight(2027, time.January, 7)
	trip.Volunteers = []fieldtrip.Volunteer{{ID: "Bell"}, {ID: "Ito"}}
	return trip
}

func dated(t *testing.T, written string, slip fieldtrip.Slip) fieldtrip.Slip {
	t.Helper()
	if err := slip.Dated.UnmarshalText([]byte(written)); err != nil {
		t.Fatal(err)
	}
	return slip
}

// planBoat plans the trip with slips s2 and s3, which answer on the boat.
func planBoat(t *testing.T, s2 fieldtrip.Answer, s2Dated string, s3 fieldtrip.Answer, s3Dated string) *fieldtrip.Plan {
	t.Helper()
	return mustPlan(t, bellAndItosTrip(
		dated(t, s2Dated, laterSlip("s2", "Ngozi", boat(s2), "")),
		dated(t, s3Dated, laterSlip("s3", "Ngozi", boat(s3), "")),
	))
}

func expectBoat(t *testing.T, plan *fieldtrip.Plan, status fieldtrip.Status, slips ...string) {
	t.Helper()
	expectEqual(t, plan.Children[0].Activities["boat"], fieldtrip.Decision{Status: status, Slips: slips})
}

// expectConflict checks that all that's missing is the family's answer on s2 and s3.
func expectConflict(t *testing.T, plan *fieldtrip.Plan, topic fieldtrip.Topic, activity string) {
	t.Helper()
	decision := fieldtrip.Decision{Status: fieldtrip.Conflicting, Slips: []string{"s2", "s3"}}
	need := fieldtrip.Need{Child: "Ada", Topic: topic, Activity: activity, Decision: decision}
	family := fieldtrip.Family{Guardians: []string{"Ngozi", "Obi"}, Needs: []fieldtrip.Need{need}}
	expectEqual(t, plan.Missing.Families, []fieldtrip.Family{family})
	expectEqual(t, plan.Missing.Adults+plan.Missing.Seats, 0)
	expectEqual(t, plan.IsReady, false)
}

func TestANoWithOnlyADateConflictsWithThatMorningsYes(t *testing.T) {
	for _, zone := range []string{"Z", "-05:00"} {
		plan := planBoat(t, fieldtrip.Yes, "2027-01-04T09:00:00"+zone, fieldtrip.No, "2027-01-04T00:00:00"+zone)
		expectBoat(t, plan, fieldtrip.Conflicting, "s2", "s3")
		expectConflict(t, plan, fieldtrip.TopicActivity, "boat")
		group := plan.Stops[0].Groups[0]
		expectEqual(t, group.Activity, "")
		expectEqual(t, group.Children, []string{"Ada"})
		expectEqual(t, group.Adults, []string{"Bell"})
	}

	plan := planBoat(t, fieldtrip.Yes, "2027-01-04T09:00:00Z", fieldtrip.No, "2027-01-04T15:00:00Z")
	expectBoat(t, plan, fieldtrip.Refused, "s3")
	expectReady(t, plan, "")
}

func TestANoWithOnlyADateStandsFor24Hours(t *testing.T) {
	plan := planBoat(t, fieldtrip.No, "2027-01-04T00:00:00Z", fieldtrip.Yes, "2027-01-04T23:59:59Z")
	expectBoat(t, plan, fieldtrip.Conflicting, "s2", "s3")

	for no, yeses := range map[string][]string{
		"2027-01-04T00:00:00Z": {"2027-01-05T00:00:00Z", "2027-01-04T19:00:00-05:00"},
		"2027-01-04T00:00:01Z": {"2027-01-04T09:00:00Z"},
	} {
		for _, yes := range yeses {
			expectBoat(t, planBoat(t, fieldtrip.No, no, fieldtrip.Yes, yes), fieldtrip.Granted, "s3")
		}
	}
}

func TestANoToTheTripWithOnlyADateConflictsWithThatMorningsYes(t *testing.T) {
	yes := dated(t, "2027-01-04T09:00:00Z", laterSlip("s2", "Ngozi", nil, ""))
	no := laterSlip("s3", "Ngozi", nil, "")
	yes.Trip, no.Trip = fieldtrip.Yes, fieldtrip.No
	plan := mustPlan(t, bellAndItosTrip(yes, no))
	expectEqual(t, plan.Children[0].IsAttending, false)
	expectConflict(t, plan, fieldtrip.TopicTrip, "")
}

func TestAPickupWithOnlyADateStandsBesideThatMornings(t *testing.T) {
	rex := dated(t, "2027-01-04T09:00:00Z", laterSlip("s2", "Ngozi", nil, "Rex"))
	plan := mustPlan(t, bellAndItosTrip(rex, laterSlip("s3", "Ngozi", nil, "nobody")))
	expectPickup(t, plan, fieldtrip.Conflicting, "", "s2", "s3")
	expectConflict(t, plan, fieldtrip.TopicPickup, "")

	plan = mustPlan(t, bellAndItosTrip(rex, laterSlip("s3", "Ngozi", nil, "Rex")))
	expectPickup(t, plan, fieldtrip.Granted, "Rex", "s2", "s3")
	expectReady(t, plan, "boat")
}
