// Office is a small stand-in for the school's program. It reads a trip from a JSON file, and prints
// its lists.
//
// It exits with 0 once it has printed a plan, ready or not, and with 1 if it couldn't make one.
package main

import (
	"bytes"
	"encoding/json"
	"errors"
	"fmt"
	"io"
	"os"
	"slices"
	"strings"

	"school.example/fieldtrips/fieldtrip"
)

func main() {
	if err := run(os.Args[1:], os.Stdout); err != nil {
		fmt.Fprintln(os.Stderr, "office:", err)
		os.Exit(1)
	}
}

func run(args []string, out io.Writer) error {
	if len(args) != 1 {
		return errors.New("usage: office TRIP.json")
	}
	trip, err := readTrip(args[0])
	if err != nil {
		return err
	}
	plan, err := fieldtrip.MakePlan(trip)
	if err != nil {
		return err
	}
	_, err = io.WriteString(out, report(trip, plan))
	return err
}

func readTrip(path string) (fieldtrip.Trip, error) {
	var trip fieldtrip.Trip
	contents, err := os.ReadFile(path)
	if err != nil {
		return trip, err
	}

	decoder := json.NewDecoder(bytes.NewReader(contents))
	decoder.DisallowUnknownFields() // A misspelled field could be hiding a no.
	if err := decoder.Decode(&trip); err != nil {
		return trip, fmt.Errorf("%s: %w", path, err)
	}
	if _, err := decoder.Token(); err != io.EOF {
		return trip, fmt.Errorf("%s: there's more after the trip", path)
	}
	if err := refuseRepeats(json.NewDecoder(bytes.NewReader(contents)), ""); err != nil {
		return trip, fmt.Errorf("%s: %w", path, err)
	}
	return trip, nil
}

// refuseRepeats reads the value of a field, and fails if an object in it has a key twice. Go would
// keep just the last one, which could be hiding a no.
func refuseRepeats(decoder *json.Decoder, field string) error {
	start, err := decoder.Token()
	if _, isNested := start.(json.Delim); err != nil || !isNested {
		return err
	}
	var keys []string
	for decoder.More() {
		key := ""
		if start == json.Delim('{') {
			token, err := decoder.Token()
			if err != nil {
				return err
			}
			key = token.(string)
			if slices.ContainsFunc(keys, func(seen string) bool { return isSameKey(field, seen, key) }) {
				return fmt.Errorf("%q is given twice", key)
			}
			keys = append(keys, key)
		}
		if err := refuseRepeats(decoder, key); err != nil {
			return err
		}
	}
	_, err = decoder.Token()
	return err
}

// Go matches a field's name in any case, but the keys of a slip's activities are exact IDs.
func isSameKey(field, a, b string) bool {
	return a == b || !strings.EqualFold(field, "activities") && strings.EqualFold(a, b)
}
