// Office is a small stand-in for the school's program. It reads a trip from a JSON file, and prints
// its lists.
//
// It exits with 0 once it has printed a plan, ready or not, and with 1 if it couldn't make one.
package main

import (
	"encoding/json"
	"errors"
	"fmt"
	"io"
	"os"

	"school.example/fieldtrips/fieldtrip"
)

func main() {
	if err := run(os.Args[1:], os.Stdout); err != nil {
		fmt.Fprintln(os.Stderr, "office:", err)
		os.Exit(1)
	}
}

func run(args []string, out io.Writer) error {
	if len(args) != 1 {
		return errors.New("usage: office TRIP.json")
	}
	trip, err := readTrip(args[0])
	if err != nil {
		return err
	}
	plan, err := fieldtrip.MakePlan(trip)
	if err != nil {
		return err
	}
	_, err = io.WriteString(out, report(plan))
	return err
}

func readTrip(path string) (fieldtrip.Trip, error) {
	var trip fieldtrip.Trip
	file, err := os.Open(path)
	if err != nil {
		return trip, err
	}
	defer file.Close()

	decoder := json.NewDecoder(file)
	decoder.DisallowUnknownFields() // A misspelled field could be hiding a no.
	if err := decoder.Decode(&trip); err != nil {
		return trip, fmt.Errorf("%s: %w", path, err)
	}
	if _, err := decoder.Token(); err != io.EOF {
		return trip, fmt.Errorf("%s: there's more after the trip", path)
	}
	return trip, nil
}
