package main

import "testing"

func TestAPromiseHasToNameAChild(t *testing.T) {
	trip := teamTrip()
	trip.Stops[0].Promised = []string{"Eli", "fay"}
	expectProblems(t, trip, `stops[0].promised[1]: unknown child "fay"`)
}
