package fieldtrip_test

import (
	"testing"

	. "school.example/fieldtrips/fieldtrip"
	. "school.example/fieldtrips/internal/triptest"
)

// These tests are about IDs and names that are written in two ways.

// withLake adds a second stop, which has these activities. Slip s1 says yes to them all.
func withLake(trip Trip, ids ...string) Trip {
	lake := Stop{ID: "lake"}
	for _, id := range ids {
		activity := trip.Stops[0].Activities[0]
		activity.ID = id
		lake.Activities = append(lake.Activities, activity)
		trip.Slips[0].Activities[id] = Yes
	}
	trip.Stops = append(trip.Stops, lake)
	return trip
}

func TestTwoStopsHaveToWriteAnActivityAlike(t *testing.T) {
	ExpectProblems(t, withLake(AdasTrip(), "Boat"), `stops[1].activities[0]: duplicate id "Boat"`)
	ExpectProblems(t, withLake(AdasTrip(), "boat", "Boat"), `stops[1].activities[1]: duplicate id "Boat"`)
}

func TestAnActivityThatIsCalledOffHasToBeWrittenAlikeToo(t *testing.T) {
	trip := AdasTrip()
	calledOff := Activity{ID: "Boat", Supervision: trip.Stops[0].Activities[0].Supervision, Capacity: new(int)}
	trip.Stops = append(trip.Stops, Stop{ID: "lake", Activities: []Activity{calledOff}})
	ExpectProblems(t, trip, `stops[1].activities[0]: duplicate id "Boat"`)

	trip.Stops[1].Activities[0].ID = "boat"
	plan := MustPlan(t, trip)
	ExpectReady(t, plan, "boat")
	ExpectEqual(t, plan.Stops[0].Groups[0].Adults, []string{"Bell", "Ito"})
	ExpectEqual(t, plan.Stops[1].Groups, []Group{{Children: []string{"Ada"}, Adults: []string{"Bell"}, IsReady: true}})
}

func TestOneNoCoversAnActivityAtEveryStop(t *testing.T) {
	no := LaterSlip("s2", "Ngozi", Boat(No), "")
	plan := MustPlan(t, withLake(AdasTrip(no), "boat"))
	ExpectReady(t, plan, "")
	ExpectEqual(t, plan.Stops[1].Groups, plan.Stops[0].Groups)
}

func withVolunteers(first, second string) Trip {
	trip := AdasTrip()
	trip.Volunteers = []Volunteer{{ID: first}, {ID: second}}
	return trip
}

// withTwoChildren has these in place of Ada. Slip s1 is for the first, and a no to the trip is for
// the second.
func withTwoChildren(first, second string) Trip {
	trip := AdasTrip(LaterSlip("s2", "Ngozi", nil, ""))
	guardians := trip.Children[0].Guardians
	trip.Children = []Child{{ID: first, Guardians: guardians}, {ID: second, Guardians: guardians}}
	trip.Slips[0].Child = first
	trip.Slips[1].Child, trip.Slips[1].Trip = second, No
	return trip
}

func withPickups(ngozis, obis string) Trip {
	trip := AdasTrip(LaterSlip("s2", "Obi", nil, obis))
	trip.Slips[0].Pickup = ngozis
	return trip
}

// expectOnePerson checks that the two names are one volunteer, one child and one adult for pickup.
func expectOnePerson(t *testing.T, first, second string) {
	t.Helper()
	ExpectProblems(t, withVolunteers(first, second), `volunteers[1]: duplicate id "`+second+`"`)
	ExpectProblems(t, withTwoChildren(first, second), `children[1]: duplicate id "`+second+`"`)
	plan := MustPlan(t, withPickups(first, second))
	ExpectPickup(t, plan, Granted, second, "s1", "s2")
	ExpectReady(t, plan, "boat")
}

func TestATurkishNameInCapitalsIsTheSamePerson(t *testing.T) {
	expectOnePerson(t, "Ms. Yılmaz", "MS. YILMAZ")
	expectOnePerson(t, "Ali Çelik", "ALİ ÇELİK")
	expectOnePerson(t, "Ayşe Yılmaz", "AYŞE YILMAZ")
}

func TestAGreekNameInCapitalsIsTheSamePerson(t *testing.T) {
	expectOnePerson(t, "Μαρία", "ΜΑΡΙΑ")
	expectOnePerson(t, "Μάιρα", "ΜΑΪΡΑ")
	expectOnePerson(t, "Ελένη", "ΕΛΕΝΗ")
	expectOnePerson(t, "Νίκος", "ΝΙΚΟΣ")
}

func TestOtherAccentsStillCount(t *testing.T) {
	plan := MustPlan(t, withVolunteers("Élodie", "ELODIE"))
	ExpectReady(t, plan, "boat")
	ExpectEqual(t, plan.Stops[0].Groups[0].Adults, []string{"Élodie", "ELODIE"})
	ExpectPickup(t, MustPlan(t, withPickups("Hùng", "Hưng")), Conflicting, "", "s1", "s2")
}

func TestABlankCharacterIsTreatedAsAZeroWidthSpace(t *testing.T) {
	for blank, shown := range map[string]string{"\u200b": `\u200b`, "\u2800": `\u2800`, "\ufffc": `\ufffc`} {
		plan := MustPlan(t, AdasTrip(LaterSlip("s2", "Ngozi", nil, blank)))
		ExpectPickup(t, plan, Granted, "Aunt Jo", "s1")
		ExpectProblems(t, withVolunteers("Bell", "Bell"+blank), `volunteers[1]: duplicate id "Bell`+shown+`"`)
		ExpectProblems(t, withVolunteers("Bell", blank), `volunteers[1]: blank id "`+shown+`"`)
	}
}

func TestAnAdultOrABusIsNotCountedTwice(t *testing.T) {
	trip := AdasTrip()
	trip.Volunteers[0].ID = "Mr. Bell"
	trip.Volunteers[1].ID = "Mrs. Bell"
	ExpectReady(t, MustPlan(t, trip), "boat")

	trip.Volunteers[1].ID = "mr. bell "
	trip.Buses = append(trip.Buses, Bus{ID: "VAN", Seats: 8, Adults: 1})
	ExpectProblems(t, trip, `volunteers[1]: duplicate id "mr. bell "`, `buses[1]: duplicate id "VAN"`)
}

func TestAChildIsNotOnTheRosterTwice(t *testing.T) {
	trip := AdasTrip()
	trip.Children = append(trip.Children, Child{ID: "ada ", Guardians: []string{"Ngozi"}})
	ExpectProblems(t, trip, `children[1]: duplicate id "ada "`)
}

func TestASlipHasToNameItsChildExactly(t *testing.T) {
	trip := AdasTrip()
	trip.Slips[0].Child = "ada"
	ExpectProblems(t, trip, `slips[0].child: unknown child "ada"`)
}

func TestAPromiseHasToNameAChild(t *testing.T) {
	trip := TeamTrip()
	trip.Stops[0].Promised = []string{"Eli", "fay"}
	ExpectProblems(t, trip, `stops[0].promised[1]: unknown child "fay"`)
}

func TestRecordsAreReadAlikeWithOrWithoutTeams(t *testing.T) {
	for _, inTeams := range []bool{true, false} {
		trip := TeamTrip()
		trip.InTeams = inTeams
		trip.Slips[Ada].Pickup = "N/A\u200b"
		ExpectPickup(t, MustPlan(t, trip), Refused, "", "Ada's slip")

		trip.Children[Ben].Chaperone = "bell"
		ExpectProblems(t, trip, `children[1].chaperone: unknown volunteer "bell"`)

		trip.Children[Ben].Chaperone = ""
		trip.Volunteers = append(trip.Volunteers, Volunteer{ID: "Bell\u200b"})
		ExpectProblems(t, trip, `volunteers[3]: duplicate id "Bell\u200b"`)
	}
}
