package main

import (
	"testing"

	"school.example/fieldtrips/fieldtrip"
)

// These tests are about IDs and names that are written in two ways.

// withLake adds a second stop, which has these activities. Slip s1 says yes to them all.
func withLake(trip fieldtrip.Trip, ids ...string) fieldtrip.Trip {
	lake := fieldtrip.Stop{ID: "lake"}
	for _, id := range ids {
		activity := trip.Stops[0].Activities[0]
		activity.ID = id
		lake.Activities = append(lake.Activities, activity)
		trip.Slips[0].Activities[id] = fieldtrip.Yes
	}
	trip.Stops = append(trip.Stops, lake)
	return trip
}

func TestTwoStopsHaveToWriteAnActivityAlike(t *testing.T) {
	expectProblems(t, withLake(bellAndItosTrip(), "Boat"), `stops[1].activities[0]: duplicate id "Boat"`)
	expectProblems(t, withLake(bellAndItosTrip(), "boat", "Boat"), `stops[1].activities[1]: duplicate id "Boat"`)
}

func TestOneNoCoversAnActivityAtEveryStop(t *testing.T) {
	no := laterSlip("s2", "Ngozi", boat(fieldtrip.No), "")
	plan := mustPlan(t, withLake(bellAndItosTrip(no), "boat"))
	expectReady(t, plan, "")
	expectEqual(t, plan.Stops[1].Groups, plan.Stops[0].Groups)
}

func withVolunteers(first, second string) fieldtrip.Trip {
	trip := bellAndItosTrip()
	trip.Volunteers = []fieldtrip.Volunteer{{ID: first}, {ID: second}}
	return trip
}

// withTwoChildren has these in place of Ada. Slip s1 is for the first, and a no to the trip is for
// the second.
func withTwoChildren(first, second string) fieldtrip.Trip {
	trip := bellAndItosTrip(laterSlip("s2", "Ngozi", nil, ""))
	guardians := trip.Children[0].Guardians
	trip.Children = []fieldtrip.Child{{ID: first, Guardians: guardians}, {ID: second, Guardians: guardians}}
	trip.Slips[0].Child = first
	trip.Slips[1].Child, trip.Slips[1].Trip = second, fieldtrip.No
	return trip
}

func withPickups(ngozis, obis string) fieldtrip.Trip {
	trip := bellAndItosTrip(laterSlip("s2", "Obi", nil, obis))
	trip.Slips[0].Pickup = ngozis
	return trip
}

// expectOnePerson checks that the two names are one volunteer, one child and one adult for pickup.
func expectOnePerson(t *testing.T, first, second string) {
	t.Helper()
	expectProblems(t, withVolunteers(first, second), `volunteers[1]: duplicate id "`+second+`"`)
	expectProblems(t, withTwoChildren(first, second), `children[1]: duplicate id "`+second+`"`)
	plan := mustPlan(t, withPickups(first, second))
	expectPickup(t, plan, fieldtrip.Granted, second, "s1", "s2")
	expectReady(t, plan, "boat")
}

func TestATurkishNameInCapitalsIsTheSamePerson(t *testing.T) {
	expectOnePerson(t, "Ms. Yılmaz", "MS. YILMAZ")
	expectOnePerson(t, "Ali Çelik", "ALİ ÇELİK")
	expectOnePerson(t, "Ayşe Yılmaz", "AYŞE YILMAZ")
}

func TestAGreekNameInCapitalsIsTheSamePerson(t *testing.T) {
	expectOnePerson(t, "Μαρία", "ΜΑΡΙΑ")
	expectOnePerson(t, "Μάιρα", "ΜΑΪΡΑ")
	expectOnePerson(t, "Ελένη", "ΕΛΕΝΗ")
	expectOnePerson(t, "Νίκος", "ΝΙΚΟΣ")
}

func TestOtherAccentsStillCount(t *testing.T) {
	plan := mustPlan(t, withVolunteers("Élodie", "ELODIE"))
	expectReady(t, plan, "boat")
	expectEqual(t, plan.Stops[0].Groups[0].Adults, []string{"Élodie", "ELODIE"})
	expectPickup(t, mustPlan(t, withPickups("Hùng", "Hưng")), fieldtrip.Conflicting, "", "s1", "s2")
}

func TestABlankCharacterIsTreatedAsAZeroWidthSpace(t *testing.T) {
	for blank, shown := range map[string]string{"\u200b": `\u200b`, "\u2800": `\u2800`, "\ufffc": `\ufffc`} {
		plan := mustPlan(t, bellAndItosTrip(laterSlip("s2", "Ngozi", nil, blank)))
		expectPickup(t, plan, fieldtrip.Granted, "Aunt Jo", "s1")
		expectProblems(t, withVolunteers("Bell", "Bell"+blank), `volunteers[1]: duplicate id "Bell`+shown+`"`)
		expectProblems(t, withVolunteers("Bell", blank), `volunteers[1]: blank id "`+shown+`"`)
	}
}
