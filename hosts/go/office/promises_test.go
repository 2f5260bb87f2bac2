package main

import (
	"strings"
	"testing"
)

func TestAFileCanPromiseAPlace(t *testing.T) {
	got, err := runChanged(t, `{"id": "Harbor",`, `{"id": "Harbor", "promised": ["Gus Moreau"],`)
	want := "boat ride: ready\n    Adults: Mr. Bell, Hana Park\n    Children: Ada Okafor, Gus Moreau\n"
	if err != nil || !strings.Contains(got, want) || !strings.Contains(got, "Instead: Dev Shah, sitting out (no room)\n") {
		t.Errorf("error: %v, report:\n%s", err, got)
	}
}

func TestAPromiseHasToNameAChild(t *testing.T) {
	trip := teamTrip()
	trip.Stops[0].Promised = []string{"Eli", "fay"}
	expectProblems(t, trip, `stops[0].promised[1]: unknown child "fay"`)
}
