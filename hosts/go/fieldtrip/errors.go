package fieldtrip

import (
	"fmt"
	"strconv"
	"strings"
)

// ProblemKind is a kind of mistake in a trip's records.
type ProblemKind string

const (
	// Malformed means that a required field is missing, or a value is out of range.
	Malformed ProblemKind = "malformed"
	BlankID   ProblemKind = "blank_id"
	// DamagedText means that an ID or a name isn't UTF-8, or has the replacement character U+FFFD.
	DamagedText      ProblemKind = "damaged_text"
	DuplicateID      ProblemKind = "duplicate_id"
	NoGuardian       ProblemKind = "no_guardian"
	UnknownChild     ProblemKind = "unknown_child"
	NotAGuardian     ProblemKind = "not_a_guardian"
	UnknownActivity  ProblemKind = "unknown_activity"
	UnknownVolunteer ProblemKind = "unknown_volunteer"
	DatedInFuture    ProblemKind = "dated_in_future"
	DatedTooEarly    ProblemKind = "dated_too_early"
)

// Problem is one mistake in a trip's records.
type Problem struct {
	Kind ProblemKind `json:"kind"`
	// Path says where it is, as in slips[3].child.
	Path string `json:"path"`
	// Detail is the value that was found there, or for Malformed, what's wrong with it.
	Detail string `json:"detail"`
}

func (p Problem) String() string {
	if p.Kind == Malformed {
		return fmt.Sprintf("%s: %s", p.Path, p.Detail)
	}
	detail := blanks.Replace(strconv.Quote(p.Detail))
	return fmt.Sprintf("%s: %s %s", p.Path, strings.ReplaceAll(string(p.Kind), "_", " "), detail)
}

// Quote spells out a zero-width space, but takes these two for characters that can be seen.
var blanks = strings.NewReplacer("\u2800", `\u2800`, "\ufffc", `\ufffc`)

// InvalidTripError lists the mistakes that keep a trip from being planned. A Malformed one is
// reported alone, and the others are reported all at once.
type InvalidTripError struct {
	Problems []Problem
}

func (e *InvalidTripError) Error() string {
	var message strings.Builder
	message.WriteString("the trip's records have mistakes:")
	for _, problem := range e.Problems {
		message.WriteString("\n  " + problem.String())
	}
	return message.String()
}
