package main

import (
	"cmp"
	"fmt"
	"strconv"
	"strings"
	"unicode"

	"school.example/fieldtrips/fieldtrip"
)

// report lays a plan out for printing. A real office program would look up names by their IDs.
func report(trip fieldtrip.Trip, plan *fieldtrip.Plan) string {
	var p page
	if plan.IsReady {
		p.line("READY: nothing is missing")
	} else {
		p.missing(plan.Missing)
	}
	for _, stop := range plan.Stops {
		p.stop(stop)
	}
	p.seating(plan.Seating)
	p.teams(plan)
	p.children(trip.Children, plan.Children)
	return p.text.String()
}

type page struct{ text strings.Builder }

// line prints exactly one line. It spells out any character that could break or reorder it, as in
// \n, since a guardian's pickup name could otherwise forge a line for someone else's child.
func (p *page) line(format string, args ...any) {
	for _, r := range fmt.Sprintf(format, args...) {
		if unicode.In(r, unicode.Cc, unicode.Zl, unicode.Zp, unicode.Bidi_Control) {
			p.text.WriteString(strings.Trim(strconv.QuoteRune(r), "'"))
		} else {
			p.text.WriteRune(r)
		}
	}
	p.text.WriteByte('\n')
}

// heading prints a line with an empty one above it.
func (p *page) heading(format string, args ...any) {
	p.line("")
	p.line(format, args...)
}

// section prints a title and its lines, unless there are none.
func (p *page) section(title string, lines []string) {
	if len(lines) > 0 {
		p.heading("%s", title)
	}
	for _, line := range lines {
		p.line("  %s", line)
	}
}

func (p *page) missing(missing fieldtrip.Missing) {
	p.line("NOT READY")
	for _, family := range missing.Families {
		p.line("  Contact %s", list(family.Guardians))
		for _, need := range family.Needs {
			slips := ""
			if len(need.Decision.Slips) > 0 {
				slips = " (see " + list(need.Decision.Slips) + ")"
			}
			p.line("    %s, %s: %s%s", need.Child, question(need), need.Decision.Status, slips)
		}
	}
	if missing.Adults > 0 {
		p.line("  Find %s", more(missing.Adults, "adult"))
	}
	for _, group := range missing.Groups {
		p.line("    %s, group %d (%s): %s", group.Stop, group.Group+1, doing(group.Activity), more(group.Adults, "adult"))
	}
	for _, bus := range missing.Buses {
		p.line("    %s: %s", bus.Bus, more(bus.Adults, "adult"))
	}
	if missing.Seats > 0 {
		p.line("  Find %s", more(missing.Seats, "seat"))
	}
}

func (p *page) stop(stop fieldtrip.StopPlan) {
	p.heading("Stop: %s", stop.Stop)
	for i, group := range stop.Groups {
		p.line("  Group %d, %s: %s", i+1, doing(group.Activity), readiness(group.IsReady, group.AdultsMissing))
		p.line("    Adults: %s", list(group.Adults))
		p.line("    Children: %s", list(group.Children))
	}
	for _, other := range stop.Alternatives {
		reason := strings.ReplaceAll(string(other.Reason), "_", " ")
		p.line("  Instead: %s, %s (%s)", other.Child, doing(other.Activity), reason)
	}
	if len(stop.SpareAdults) > 0 {
		p.line("  Spare adults: %s", list(stop.SpareAdults))
	}
}

func (p *page) seating(seating fieldtrip.Seating) {
	for _, bus := range seating.Buses {
		p.heading("%s: %s", bus.Bus, readiness(bus.IsReady, bus.AdultsMissing))
		p.line("  Adults: %s", list(bus.Adults))
		p.line("  Children: %s", list(bus.Children))
	}
	p.section("Children without a seat", seating.ChildrenWithoutSeats)
	p.section("Adults without a seat", seating.AdultsWithoutSeats)
}

// teams prints a card for each chaperone to carry.
func (p *page) teams(plan *fieldtrip.Plan) {
	groups := map[string][]fieldtrip.Group{}
	for _, stop := range plan.Stops {
		groups[stop.Stop] = stop.Groups
	}
	pickups := map[string]string{}
	for _, child := range plan.Children {
		pickups[child.Child] = pickupChange(child)
	}
	for _, team := range plan.Teams {
		p.heading("Team of %s, on %s", team.Chaperone, team.Bus)
		p.line("  Children: %s", list(team.Children))
		for _, handover := range team.Handovers {
			group := groups[handover.Stop][handover.Group]
			p.line("  At %s: %s goes to group %d (%s), adults: %s",
				handover.Stop, handover.Child, handover.Group+1, doing(group.Activity), list(group.Adults))
		}
		for _, child := range team.Children {
			if change := pickups[child]; change != "" {
				p.line("  Pickup, %s", change)
			}
		}
	}
	p.section("Not with the chaperone they wished for", plan.Unmatched)
}

func (p *page) children(roster []fieldtrip.Child, children []fieldtrip.Permissions) {
	var pickups, staying []string
	for i, child := range children {
		switch change := pickupChange(child); {
		case roster[i].IsAbsent:
			staying = append(staying, child.Child+" (absent)")
		case !child.IsAttending:
			staying = append(staying, fmt.Sprintf("%s (%s)", child.Child, child.Trip.Status))
		case change != "":
			pickups = append(pickups, change)
		}
	}
	p.section("Pickup changes", pickups)
	p.section("Not attending", staying)
}

// pickupChange is the child's line under Pickup changes, or empty if no slip answers that question.
func pickupChange(child fieldtrip.Permissions) string {
	switch status := child.Pickup.Decision.Status; status {
	case fieldtrip.Unanswered:
		return ""
	case fieldtrip.Granted:
		return child.Child + ": " + child.Pickup.Adult
	case fieldtrip.Refused:
		return child.Child + ": guardians only"
	default:
		return fmt.Sprintf("%s: UNRESOLVED (%s)", child.Child, status)
	}
}

// question marks an activity as one, since its ID may be "trip" or "pickup".
func question(need fieldtrip.Need) string {
	if need.Topic == fieldtrip.TopicActivity {
		return "activity " + need.Activity
	}
	return string(need.Topic)
}

func doing(activity string) string { return cmp.Or(activity, "sitting out") }

func list(ids []string) string { return cmp.Or(strings.Join(ids, ", "), "none") }

func more(count int, noun string) string {
	if count != 1 {
		noun += "s"
	}
	return fmt.Sprintf("%d more %s", count, noun)
}

func readiness(isReady bool, adultsMissing int) string {
	if isReady {
		return "ready"
	}
	return "NOT READY, needs " + more(adultsMissing, "adult")
}
