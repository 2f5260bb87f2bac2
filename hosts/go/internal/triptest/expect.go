package triptest

import (
	"errors"
	"reflect"
	"testing"

	"school.example/fieldtrips/fieldtrip"
)

func ExpectEqual[T any](t *testing.T, got, want T) {
	t.Helper()
	if !reflect.DeepEqual(got, want) {
		t.Errorf("got  %+v\nwant %+v", got, want)
	}
}

func MustPlan(t *testing.T, trip fieldtrip.Trip) *fieldtrip.Plan {
	t.Helper()
	plan, err := fieldtrip.MakePlan(trip)
	if err != nil {
		t.Fatal(err)
	}
	return plan
}

// ExpectReady checks that the plan is ready, with Ada in this activity, or sitting out if it's empty.
func ExpectReady(t *testing.T, plan *fieldtrip.Plan, activity string) {
	t.Helper()
	ExpectEqual(t, plan.IsReady, true)
	ExpectEqual(t, plan.Stops[0].Groups[0].Activity, activity)
	ExpectEqual(t, plan.Stops[0].Groups[0].Children, []string{"Ada"})
}

// ExpectProblems checks that there's no plan, and just these problems, as they're printed.
func ExpectProblems(t *testing.T, trip fieldtrip.Trip, want ...string) {
	t.Helper()
	plan, err := fieldtrip.MakePlan(trip)
	var invalid *fieldtrip.InvalidTripError
	if plan != nil || !errors.As(err, &invalid) {
		t.Errorf("want %q, got a plan or another error: %v", want, err)
		return
	}
	var got []string
	for _, problem := range invalid.Problems {
		got = append(got, problem.String())
	}
	ExpectEqual(t, got, want)
}

func ExpectPickup(t *testing.T, plan *fieldtrip.Plan, status fieldtrip.Status, adult string, slips ...string) {
	t.Helper()
	decision := fieldtrip.Decision{Status: status, Slips: slips}
	ExpectEqual(t, plan.Children[0].Pickup, fieldtrip.Pickup{Decision: decision, Adult: adult})
}
