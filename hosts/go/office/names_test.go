package main

import (
	"testing"

	"school.example/fieldtrips/fieldtrip"
)

// These tests are about IDs and names that are written in two ways.

// withLake adds a second stop, which has these activities. Slip s1 says yes to them all.
func withLake(trip fieldtrip.Trip, ids ...string) fieldtrip.Trip {
	lake := fieldtrip.Stop{ID: "lake"}
	for _, id := range ids {
		activity := trip.Stops[0].Activities[0]
		activity.ID = id
		lake.Activities = append(lake.Activities, activity)
		trip.Slips[0].Activities[id] = fieldtrip.Yes
	}
	trip.Stops = append(trip.Stops, lake)
	return trip
}

func TestTwoStopsHaveToWriteAnActivityAlike(t *testing.T) {
	expectProblems(t, withLake(bellAndItosTrip(), "Boat"), `stops[1].activities[0]: duplicate id "Boat"`)
	expectProblems(t, withLake(bellAndItosTrip(), "boat", "Boat"), `stops[1].activities[1]: duplicate id "Boat"`)
}

func TestOneNoCoversAnActivityAtEveryStop(t *testing.T) {
	no := laterSlip("s2", "Ngozi", boat(fieldtrip.No), "")
	plan := mustPlan(t, withLake(bellAndItosTrip(no), "boat"))
	expectReady(t, plan, "")
	expectEqual(t, plan.Stops[1].Groups, plan.Stops[0].Groups)
}
