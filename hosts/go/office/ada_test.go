package main

import (
	"errors"
	"reflect"
	"strings"
	"testing"
	"time"

	"school.example/fieldtrips/fieldtrip"
)

// These tests follow one child's slips from the office's records to the plan and its report.

func midnight(year int, month time.Month, day int) time.Time {
	return time.Date(year, month, day, 0, 0, 0, 0, time.UTC)
}

func boat(answer fieldtrip.Answer) map[string]fieldtrip.Answer {
	return map[string]fieldtrip.Answer{"boat": answer}
}

// Ngozi's slip s1 allows the trip and the boat, and names Aunt Jo. Nothing is missing.
func adasTrip(more ...fieldtrip.Slip) fieldtrip.Trip {
	first := fieldtrip.Slip{
		ID: "s1", Child: "Ada", Guardian: "Ngozi", Dated: midnight(2026, time.December, 15), IsSigned: true,
		Trip: fieldtrip.Yes, Activities: boat(fieldtrip.Yes), Pickup: "Aunt Jo",
	}
	return fieldtrip.Trip{
		AsOf:     midnight(2027, time.January, 6).Add(9 * time.Hour),
		SentOut:  midnight(2026, time.December, 14),
		Children: []fieldtrip.Child{{ID: "Ada", Guardians: []string{"Ngozi", "Obi"}}},
		Slips:    append([]fieldtrip.Slip{first}, more...),
		Stops: []fieldtrip.Stop{{ID: "harbor", Activities: []fieldtrip.Activity{
			{ID: "boat", Supervision: fieldtrip.Supervision{MaxChildren: 6, Adults: 2}},
		}}},
		SittingOut: fieldtrip.Supervision{MaxChildren: 6, Adults: 1},
		Volunteers: []fieldtrip.Volunteer{{ID: "Mr. Bell"}, {ID: "Ms. Ito"}},
		Buses:      []fieldtrip.Bus{{ID: "van", Seats: 8, Adults: 1}},
	}
}

// laterSlip is signed, and dated after s1.
func laterSlip(id, guardian string, activities map[string]fieldtrip.Answer, pickup string) fieldtrip.Slip {
	return fieldtrip.Slip{
		ID: id, Child: "Ada", Guardian: guardian, Dated: midnight(2027, time.January, 4), IsSigned: true,
		Activities: activities, Pickup: pickup,
	}
}

func expectEqual[T any](t *testing.T, got, want T) {
	t.Helper()
	if !reflect.DeepEqual(got, want) {
		t.Errorf("got  %+v\nwant %+v", got, want)
	}
}

func mustPlan(t *testing.T, trip fieldtrip.Trip) *fieldtrip.Plan {
	t.Helper()
	plan, err := fieldtrip.MakePlan(trip)
	if err != nil {
		t.Fatal(err)
	}
	return plan
}

// expectReady checks that the plan is ready, with Ada in this activity, or sitting out if it's empty.
func expectReady(t *testing.T, plan *fieldtrip.Plan, activity string) {
	t.Helper()
	expectEqual(t, plan.IsReady, true)
	expectEqual(t, plan.Stops[0].Groups[0].Activity, activity)
	expectEqual(t, plan.Stops[0].Groups[0].Children, []string{"Ada"})
}

// expectProblems checks that there's no plan, and just these problems, as they're printed.
func expectProblems(t *testing.T, trip fieldtrip.Trip, want ...string) {
	t.Helper()
	plan, err := fieldtrip.MakePlan(trip)
	var invalid *fieldtrip.InvalidTripError
	if plan != nil || !errors.As(err, &invalid) {
		t.Errorf("want %q, got a plan or another error: %v", want, err)
		return
	}
	var got []string
	for _, problem := range invalid.Problems {
		got = append(got, problem.String())
	}
	expectEqual(t, got, want)
}

func expectPickup(t *testing.T, plan *fieldtrip.Plan, status fieldtrip.Status, adult string, slips ...string) {
	t.Helper()
	decision := fieldtrip.Decision{Status: status, Slips: slips}
	expectEqual(t, plan.Children[0].Pickup, fieldtrip.Pickup{Decision: decision, Adult: adult})
}

func expectInReport(t *testing.T, trip fieldtrip.Trip, want string) {
	t.Helper()
	if got := report(trip, mustPlan(t, trip)); !strings.Contains(got, want) {
		t.Errorf("want %q in the report:\n%s", want, got)
	}
}

func TestANoWithTheWrongYearIsNotLost(t *testing.T) {
	no := laterSlip("s2", "Ngozi", boat(fieldtrip.No), "")
	plan := mustPlan(t, adasTrip(no))
	expectEqual(t, plan.Children[0].Activities["boat"].Status, fieldtrip.Refused)
	expectReady(t, plan, "")

	no.Dated = midnight(2026, time.January, 4)
	for _, no.IsSigned = range []bool{true, false} {
		expectProblems(t, adasTrip(no), `slips[1].dated: dated too early "2026-01-04T00:00:00.000Z"`)
	}
}

func TestASlipMayBeDatedAsTheSlipsWentOut(t *testing.T) {
	trip := adasTrip()
	trip.Slips[0].Dated = time.Date(2026, time.December, 13, 19, 0, 0, 0, time.FixedZone("", -5*60*60))
	expectReady(t, mustPlan(t, trip), "boat")

	trip.Slips[0].Dated = trip.Slips[0].Dated.Add(-time.Second)
	expectProblems(t, trip, `slips[0].dated: dated too early "2026-12-13T23:59:59.000Z"`)
}

func TestAnAdultOrABusIsNotCountedTwice(t *testing.T) {
	trip := adasTrip()
	trip.Volunteers[1].ID = "Mrs. Bell"
	expectReady(t, mustPlan(t, trip), "boat")

	trip.Volunteers[1].ID = "mr. bell "
	trip.Buses = append(trip.Buses, fieldtrip.Bus{ID: "VAN", Seats: 8, Adults: 1})
	expectProblems(t, trip, `volunteers[1]: duplicate id "mr. bell "`, `buses[1]: duplicate id "VAN"`)
}

func TestAChildIsNotOnTheRosterTwice(t *testing.T) {
	trip := adasTrip()
	trip.Children = append(trip.Children, fieldtrip.Child{ID: "ada ", Guardians: []string{"Ngozi"}})
	expectProblems(t, trip, `children[1]: duplicate id "ada "`)
}

func TestASlipHasToNameItsChildExactly(t *testing.T) {
	trip := adasTrip()
	trip.Slips[0].Child = "ada"
	expectProblems(t, trip, `slips[0].child: unknown child "ada"`)
}

func TestNAIsNotTheAdultWhoPicksUp(t *testing.T) {
	no := laterSlip("s2", "Ngozi", nil, " n/a ")
	plan := mustPlan(t, adasTrip(no))
	expectPickup(t, plan, fieldtrip.Refused, "", "s2")
	expectReady(t, plan, "boat")
	expectInReport(t, adasTrip(no), "\nPickup changes\n  Ada: guardians only\n")

	plan = mustPlan(t, adasTrip(no, laterSlip("s3", "Obi", nil, "None")))
	expectPickup(t, plan, fieldtrip.Refused, "", "s2", "s3")
	expectReady(t, plan, "boat")
}

func TestANoToPickupConflictsWithAnotherGuardiansName(t *testing.T) {
	trip := adasTrip(laterSlip("s2", "Ngozi", nil, " n/a "), laterSlip("s3", "Obi", nil, "Aunt Jo"))
	expectPickup(t, mustPlan(t, trip), fieldtrip.Conflicting, "", "s2", "s3")
	expectInReport(t, trip, "  Contact Ngozi, Obi\n    Ada, pickup: conflicting (see s2, s3)\n")
	expectInReport(t, trip, "  Group 1, boat: ready\n    Adults: Mr. Bell, Ms. Ito\n    Children: Ada\n")
}

func TestANoToPickupNeedsASignatureAndCanBeReplaced(t *testing.T) {
	trip := adasTrip(laterSlip("s2", "Ngozi", nil, "nobody"))
	trip.Slips[1].IsSigned = false
	expectPickup(t, mustPlan(t, trip), fieldtrip.Unsigned, "", "s1", "s2")
	expectInReport(t, trip, "  Contact Ngozi, Obi\n    Ada, pickup: unsigned (see s1, s2)\n")

	trip = adasTrip(laterSlip("s2", "Ngozi", nil, "nobody"), laterSlip("s3", "Ngozi", nil, "Nona Park"))
	trip.Slips[2].Dated = midnight(2027, time.January, 5)
	expectPickup(t, mustPlan(t, trip), fieldtrip.Granted, "Nona Park", "s3")
}

func TestAnActivityCalledPickupIsNotThePickupQuestion(t *testing.T) {
	trip := adasTrip(laterSlip("s2", "Obi", map[string]fieldtrip.Answer{"pickup": fieldtrip.No}, "Uncle Al"))
	trip.Stops[0].Activities[0].ID = "pickup"
	trip.Slips[0].Activities = map[string]fieldtrip.Answer{"pickup": fieldtrip.Yes}
	expectInReport(t, trip, "  Contact Ngozi, Obi\n"+
		"    Ada, activity pickup: conflicting (see s1, s2)\n"+
		"    Ada, pickup: conflicting (see s1, s2)\n")
}

// With every question open, each has a line of its own, whatever the activities are called.
func TestEachQuestionReadsDifferently(t *testing.T) {
	trip := adasTrip()
	trip.Slips[0].IsSigned = false
	want := "  Contact Ngozi, Obi\n    Ada, trip: unsigned (see s1)\n    Ada, activity boat: unsigned (see s1)\n"
	for _, topic := range []fieldtrip.Topic{fieldtrip.TopicTrip, fieldtrip.TopicActivity, fieldtrip.TopicPickup} {
		for _, id := range []string{string(topic), "activity " + string(topic)} {
			activity := fieldtrip.Activity{ID: id, Supervision: trip.SittingOut}
			trip.Stops[0].Activities = append(trip.Stops[0].Activities, activity)
			trip.Slips[0].Activities[id] = fieldtrip.Yes
			want += "    Ada, activity " + id + ": unsigned (see s1)\n"
		}
	}
	expectInReport(t, trip, want+"    Ada, pickup: unsigned (see s1)\n")
}
