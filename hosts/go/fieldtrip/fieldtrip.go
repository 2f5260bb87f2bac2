// Package fieldtrip turns returned permission slips into activity groups, chaperone assignments
// and bus lists, with a list of what is still missing.
//
// The rules are all in the Stet library in lib/. This package only carries values there and back.
package fieldtrip

// #cgo LDFLAGS: ${SRCDIR}/lib/libfieldtrip.a
// #include <stdlib.h>
// #include "lib/fieldtrip.h"
import "C"

import (
	"bytes"
	_ "embed"
	"encoding/json"
	"fmt"
	"runtime"
	"unsafe"
)

// Embedding the archive makes Go's build cache notice when it changes.
//
//go:embed lib/libfieldtrip.a
var _ string

// MakePlan plans a trip from all that's known so far. A trip that still lacks slips, adults or
// seats gets a plan that says so. If its records have mistakes, the error is an *InvalidTripError.
//
// It keeps nothing between calls, and any number of goroutines may call it at once.
func MakePlan(trip Trip) (*Plan, error) {
	request, err := json.Marshal(trip)
	if err != nil {
		return nil, fmt.Errorf("fieldtrip: writing the trip: %w", err)
	}
	reply, err := call(request)
	if err != nil {
		return nil, err
	}

	var response struct {
		Outcome  string    `json:"outcome"`
		Problems []Problem `json:"problems"`
		Plan
	}
	decoder := json.NewDecoder(bytes.NewReader(reply))
	decoder.DisallowUnknownFields() // So that these types can't silently fall behind the library's.
	if err := decoder.Decode(&response); err != nil {
		return nil, fmt.Errorf("fieldtrip: reading the plan: %w", err)
	}
	if response.Outcome != "plan" {
		return nil, &InvalidTripError{Problems: response.Problems}
	}
	return &response.Plan, nil
}

// call runs the library on a heap of its own, so that a panic there ends only this call.
func call(request []byte) ([]byte, error) {
	// The reason that a call stopped is kept for each thread.
	runtime.LockOSThread()
	defer runtime.UnlockOSThread()

	// The library holds pointers to the heap, so it can't be in Go's memory.
	heap := (*C.fieldtrip_Heap)(C.calloc(1, C.sizeof_fieldtrip_Heap))
	if heap == nil {
		return nil, fmt.Errorf("fieldtrip: out of memory")
	}
	defer C.free(unsafe.Pointer(heap))
	defer C.fieldtrip_free_heap(heap)

	input := C.fieldtrip_Bytes{
		data: (*C.uint8_t)(unsafe.SliceData(request)),
		size: C.size_t(len(request)),
	}
	var output C.fieldtrip_Text
	if C.fieldtrip_try_plan_json(heap, input, &output) != C.fieldtrip_RETURNED {
		return nil, fmt.Errorf("fieldtrip: the library stopped: %s", C.GoString(C.fieldtrip_stopped()))
	}
	return bytes.Clone(unsafe.Slice((*byte)(unsafe.Pointer(output.data)), output.size)), nil
}
