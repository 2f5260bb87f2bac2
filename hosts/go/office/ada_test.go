package main

import (
	"testing"
	"time"

	"school.example/fieldtrips/fieldtrip"
	. "school.example/fieldtrips/internal/triptest"
)

// These tests follow one child's slips from the office's records to the plan and its report.

func TestNAIsNotTheAdultWhoPicksUp(t *testing.T) {
	no := LaterSlip("s2", "Ngozi", nil, " n/a ")
	plan := MustPlan(t, AdasTrip(no))
	ExpectPickup(t, plan, fieldtrip.Refused, "", "s2")
	ExpectReady(t, plan, "boat")
	expectInReport(t, AdasTrip(no), "\nPickup changes\n  Ada: guardians only\n")

	plan = MustPlan(t, AdasTrip(no, LaterSlip("s3", "Obi", nil, "None")))
	ExpectPickup(t, plan, fieldtrip.Refused, "", "s2", "s3")
	ExpectReady(t, plan, "boat")
}

func TestANoToPickupConflictsWithAnotherGuardiansName(t *testing.T) {
	trip := AdasTrip(LaterSlip("s2", "Ngozi", nil, " n/a "), LaterSlip("s3", "Obi", nil, "Aunt Jo"))
	ExpectPickup(t, MustPlan(t, trip), fieldtrip.Conflicting, "", "s2", "s3")
	expectInReport(t, trip, "  Contact Ngozi, Obi\n    Ada, pickup: conflicting (see s2, s3)\n")
	expectInReport(t, trip, "  Group 1, boat: ready\n    Adults: Bell, Ito\n    Children: Ada\n")
}

func TestANoToPickupNeedsASignatureAndCanBeReplaced(t *testing.T) {
	trip := AdasTrip(LaterSlip("s2", "Ngozi", nil, "nobody"))
	trip.Slips[1].IsSigned = false
	ExpectPickup(t, MustPlan(t, trip), fieldtrip.Unsigned, "", "s1", "s2")
	expectInReport(t, trip, "  Contact Ngozi, Obi\n    Ada, pickup: unsigned (see s1, s2)\n")

	trip = AdasTrip(LaterSlip("s2", "Ngozi", nil, "nobody"), LaterSlip("s3", "Ngozi", nil, "Nona Park"))
	trip.Slips[2].Dated = Midnight(2027, time.January, 5)
	ExpectPickup(t, MustPlan(t, trip), fieldtrip.Granted, "Nona Park", "s3")
}

func TestAnActivityCalledPickupIsNotThePickupQuestion(t *testing.T) {
	trip := AdasTrip(LaterSlip("s2", "Obi", map[string]fieldtrip.Answer{"pickup": fieldtrip.No}, "Uncle Al"))
	trip.Stops[0].Activities[0].ID = "pickup"
	trip.Slips[0].Activities = map[string]fieldtrip.Answer{"pickup": fieldtrip.Yes}
	expectInReport(t, trip, "  Contact Ngozi, Obi\n"+
		"    Ada, activity pickup: conflicting (see s1, s2)\n"+
		"    Ada, pickup: conflicting (see s1, s2)\n")
}

// With every question open, each has a line of its own, whatever the activities are called.
func TestEachQuestionReadsDifferently(t *testing.T) {
	trip := AdasTrip()
	trip.Slips[0].IsSigned = false
	want := "  Contact Ngozi, Obi\n    Ada, trip: unsigned (see s1)\n    Ada, activity boat: unsigned (see s1)\n"
	for _, topic := range []fieldtrip.Topic{fieldtrip.TopicTrip, fieldtrip.TopicActivity, fieldtrip.TopicPickup} {
		for _, id := range []string{string(topic), "activity " + string(topic)} {
			activity := fieldtrip.Activity{ID: id, Supervision: trip.SittingOut}
			trip.Stops[0].Activities = append(trip.Stops[0].Activities, activity)
			trip.Slips[0].Activities[id] = fieldtrip.Yes
			want += "    Ada, activity " + id + ": unsigned (see s1)\n"
		}
	}
	expectInReport(t, trip, want+"    Ada, pickup: unsigned (see s1)\n")
}
