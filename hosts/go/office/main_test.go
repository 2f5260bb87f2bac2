package main

import (
	"fmt"
	"os"
	"path/filepath"
	"slices"
	"strings"
	"testing"

	"school.example/fieldtrips/fieldtrip"
	. "school.example/fieldtrips/internal/triptest"
)

func read(t *testing.T, path string) string {
	t.Helper()
	contents, err := os.ReadFile(path)
	if err != nil {
		t.Fatal(err)
	}
	return string(contents)
}

// runChanged runs the program on the sample trip, with some pairs of old and new text swapped.
func runChanged(t *testing.T, changes ...string) (string, error) {
	t.Helper()
	path := filepath.Join(t.TempDir(), "trip.json")
	trip := strings.NewReplacer(changes...).Replace(read(t, "testdata/harbor.json"))
	if err := os.WriteFile(path, []byte(trip), 0o600); err != nil {
		t.Fatal(err)
	}
	var out strings.Builder
	err := run([]string{path}, &out)
	return out.String(), err
}

func expectInReport(t *testing.T, trip fieldtrip.Trip, want string) {
	t.Helper()
	if got := report(trip, MustPlan(t, trip)); !strings.Contains(got, want) {
		t.Errorf("want %q in the report:\n%s", want, got)
	}
}

func TestSampleReport(t *testing.T) {
	got, err := runChanged(t)
	if err != nil || got != read(t, "testdata/harbor.txt") {
		t.Errorf("error: %v, report:\n%s", err, got)
	}
}

func TestReadyOnceTheListIsWorkedThrough(t *testing.T) {
	changes := []string{
		`"boat ride": "no", "tide pools": "yes"`, `"tide pools": "yes"`, // Luis drops his no.
		`["Tom Novak"]`, `["Tom Novak"], "is_absent": true`,
		`{"id": "Mr. Bell"}`, `{"id": "Mr. Bell"}, {"id": "Mx. Roy"}`,
		`"seats": 8`, `"seats": 9`,
	}
	got, err := runChanged(t, changes...)
	if err != nil || !strings.HasPrefix(got, "READY") || strings.Contains(got, "NOT READY") {
		t.Errorf("error: %v, report:\n%s", err, got)
	}

	for i := 0; i < len(changes); i += 2 {
		got, err := runChanged(t, slices.Concat(changes[:i], changes[i+2:])...)
		if err != nil || !strings.HasPrefix(got, "NOT READY") {
			t.Errorf("with %s left as it was: error: %v, report:\n%s", changes[i], err, got)
		}
	}
}

func TestAGroupWithSomeOfItsAdultsIsNotPrintedAsReady(t *testing.T) {
	got, err := runChanged(t, `"max_children": 6, "adults": 2`, `"max_children": 6, "adults": 3`)
	want := "\n  Group 1, boat ride: NOT READY, needs 1 more adult\n    Adults: Mr. Bell, Hana Park\n"
	if err != nil || !strings.Contains(got, want) {
		t.Errorf("error: %v, report:\n%s", err, got)
	}
}

func TestAFileCanPromiseAPlace(t *testing.T) {
	got, err := runChanged(t, `{"id": "Harbor",`, `{"id": "Harbor", "promised": ["Gus Moreau"],`)
	want := "boat ride: ready\n    Adults: Mr. Bell, Hana Park\n    Children: Ada Okafor, Gus Moreau\n"
	if err != nil || !strings.Contains(got, want) || !strings.Contains(got, "Instead: Dev Shah, sitting out (no room)\n") {
		t.Errorf("error: %v, report:\n%s", err, got)
	}
}

func TestADisputedPickupIsFlagged(t *testing.T) {
	got, err := runChanged(t,
		`"guardian": "Luis Reyes"`, `"guardian": "Luis Reyes", "pickup": "Tío Beto"`,
		`"guardian": "Marta Reyes"`, `"guardian": "Marta Reyes", "pickup": "Rosa"`,
	)
	if err != nil || !strings.Contains(got, "\n  Ben Reyes: UNRESOLVED (conflicting)\n") {
		t.Errorf("error: %v, report:\n%s", err, got)
	}
}

func TestAnUnresolvedPickupPrintsNoName(t *testing.T) {
	got, err := runChanged(t, `"slips": [`, `"slips": [{"id": "late", "child": "Ada Okafor",
		"guardian": "Ngozi Okafor", "dated": "2027-03-05T00:00:00Z", "pickup": "Uncle Obi"},`)
	want := "Pickup changes\n  Ada Okafor: UNRESOLVED (unsigned)\n\n"
	if err != nil || !strings.Contains(got, want) {
		t.Errorf("error: %v, report:\n%s", err, got)
	}
}

func TestOneFamilyCannotNameAnAdultForAnother(t *testing.T) {
	got, err := runChanged(t, "Grandma Ife", `Grandma Ife\n  Cleo Park: Mr. Stranger`)
	if err != nil || strings.Contains(got, "\n  Cleo Park: Mr. Stranger\n") {
		t.Errorf("error: %v, report:\n%s", err, got)
	}
}

// Whichever text has a character that moves the cursor or reorders a line, the report is the usual
// one, with that character spelled out.
func TestTextCannotChangeTheLayout(t *testing.T) {
	usual := read(t, "testdata/harbor.txt")
	for _, text := range []string{
		"Grandma Ife", "Ada Okafor", "Ben Reyes", "Eli Novak", "Tom Novak", "Hana Park",
		"slip 2", "Harbor", "boat ride", "tide pools", "Minibus",
	} {
		for odd, shown := range map[rune]string{
			'\n': `\n`, '\r': `\r`, '\b': `\b`, '\f': `\f`, 0x1b: `\x1b`, 0x85: `\u0085`,
			0x2028: `\u2028`, 0x2029: `\u2029`, 0x202e: `\u202e`, 0x2067: `\u2067`,
			// These belong in names.
			'é': "é", 0xa0: "\u00a0", 0x200c: "\u200c", '%': "%",
		} {
			got, err := runChanged(t, text, fmt.Sprintf(`%s\u%04x`, text, odd))
			if err != nil || got != strings.ReplaceAll(usual, text, text+shown) {
				t.Errorf("%q with %U: error: %v, report:\n%q", text, odd, err, got)
			}
		}
	}
}

func TestAWithdrawnChildIsNotPrintedAsWaitingForASignature(t *testing.T) {
	got, err := runChanged(t, `["Tom Novak"]`, `["Tom Novak"], "is_absent": true`)
	if err != nil || !strings.Contains(got, "\n  Eli Novak (absent)\n") {
		t.Errorf("error: %v, report:\n%s", err, got)
	}
}

func TestWhyAChildIsNotAttending(t *testing.T) {
	const slips = `"slips": [{"id": "new", "child": "Zoe", "guardian": "Una",
		"dated": "2027-03-05T00:00:00Z", "is_signed": %t, "trip": %q},
		{"id": "other", "child": "Zoe", "guardian": "Vik", "dated": "2027-03-05T00:00:00Z", "trip": %q},`
	for _, c := range []struct {
		isSigned            bool
		answer, other, want string
	}{
		{true, "yes", "", ""},
		{true, "no", "", "Zoe (refused)"},
		{true, "", "", "Zoe (unanswered)"},
		{false, "yes", "", "Zoe (unsigned)"},
		{true, "yes", "no", "Zoe (conflicting)"},
	} {
		for isAbsent, want := range map[bool]string{false: c.want, true: "Zoe (absent)"} {
			child := fmt.Sprintf(`"children": [{"id": "Zoe", "guardians": ["Una", "Vik"], "is_absent": %t},`, isAbsent)
			got, err := runChanged(t, `"children": [`, child, `"slips": [`, fmt.Sprintf(slips, c.isSigned, c.answer, c.other))
			_, staying, _ := strings.Cut(got, "Not attending\n")
			reason, _, _ := strings.Cut(staying, "Eli Novak")
			if err != nil || strings.TrimSpace(reason) != want {
				t.Errorf("want %q, error: %v, not attending:\n%s", want, err, staying)
			}
		}
	}
}

func TestThoseWithoutSeatsArePrinted(t *testing.T) {
	got, err := runChanged(t, `"seats": 8, "adults": 2`, `"seats": 2, "adults": 1`)
	want := "Children without a seat\n  Ada Okafor\n  Ben Reyes\n  Cleo Park\n  Dev Shah\n  Gus Moreau\n" +
		"\nAdults without a seat\n  Hana Park\n"
	if err != nil || !strings.Contains(got, want) {
		t.Errorf("error: %v, report:\n%s", err, got)
	}
}

func TestAShortBusIsNotPrintedAsReady(t *testing.T) {
	got, err := runChanged(t, `"seats": 8, "adults": 2`, `"seats": 20, "adults": 5`)
	if err != nil || !strings.Contains(got, "\nMinibus: NOT READY, needs 2 more adults\n") ||
		!strings.Contains(got, "\n    Minibus: 2 more adults\n") {
		t.Errorf("error: %v, report:\n%s", err, got)
	}
}

func TestNothingIsPrintedForBadRecords(t *testing.T) {
	for _, c := range []struct{ old, new, want string }{
		{`"child": "Fay Lund"`, `"child": "Faye Lund"`, `slips[7].child: unknown child "Faye Lund"`},
		{`tide pools`, `Boat Ride`, `stops[1].activities[1]: duplicate id "Boat Ride"`},
		{`gallery tour`, `Boat Ride`, `stops[1].activities[0]: duplicate id "boat ride"`},
		{`"trip": "no"`, `"trp": "no"`, `unknown field "trp"`},
		{`"tide pools": "no"`, `"tide pools": "no", "boat ride": "yes"`, `"boat ride" is given twice`},
		{`"trip": "no"`, `"trip": "no", "Trip": "yes"`, `"Trip" is given twice`},
		{`"volunteers"`, `"slips": [], "volunteers"`, `"slips" is given twice`},
		{`"sent_out": "2027-02-26T00:00:00Z",`, ``, `sent_out: `},
		{`"seats": 8`, `"seats": 2`, `buses[0]: needs more seats than adults`},
		{`"adults": 2}]`, `"adults": 2}]} {"slips": []`, `there's more after the trip`},
	} {
		got, err := runChanged(t, c.old, c.new)
		if got != "" || err == nil || !strings.Contains(err.Error(), c.want) {
			t.Errorf("want an error with %q, got: %v\n%s", c.want, err, got)
		}
	}
}
