// Package degreeaudit checks a student's transcript against a degree's requirements, and plans how
// to finish. It calls the Stet library, which has to be built into lib/ first (see README.md).
package degreeaudit

// #cgo LDFLAGS: ${SRCDIR}/lib/libdegree_audit.a
// #include <stdlib.h>
// #include "lib/degree_audit.h"
import "C"

import (
	_ "embed"
	"encoding/json"
	"errors"
	"fmt"
	"runtime"
	"strings"
	"sync"
	"unsafe"
)

// Go's cache doesn't look at an archive in LDFLAGS, so this makes it notice a new build.
//
//go:embed lib/libdegree_audit.a
var _ string

// Test for these with errors.Is. Any other error is a bug in the library, or a lack of memory.
var (
	ErrInvalidCatalog    = errors.New("invalid catalog")
	ErrInvalidTranscript = errors.New("invalid transcript")
	ErrClosed            = errors.New("the degree is closed")
)

// A Degree is one compiled catalog year of one degree. Many goroutines may use it at once.
type Degree struct {
	mutex  sync.RWMutex         // Keeps Close from freeing what a call is reading.
	heap   *C.degree_audit_Heap // Owns the handle's memory, and is nil once that's freed.
	handle C.degree_audit_Degree
}

// Compile checks and compiles a catalog that's written in JSON. Close the result to free it.
func Compile(catalogJSON []byte) (*Degree, error) {
	heap := newHeap()
	var result C.degree_audit_DegreeOrInvalid
	err := call(func() C.degree_audit_TryStatus {
		return C.degree_audit_try_Degree_compile(heap, borrow(catalogJSON), &result)
	})
	if err == nil && result.kind != C.degree_audit_DegreeOrInvalid_ok {
		err = refusal(ErrInvalidCatalog, unsafe.Pointer(&result.anon0))
	}
	if err != nil {
		freeHeap(heap)
		return nil, err
	}
	return &Degree{heap: heap, handle: *(*C.degree_audit_Degree)(unsafe.Pointer(&result.anon0))}, nil
}

// Audit fills as many of the degree's places as the transcript can. Its order doesn't matter.
func (d *Degree) Audit(transcript []Attempt) (*Report, error) {
	transcriptJSON, err := json.Marshal(orEmpty(transcript))
	if err != nil {
		return nil, err
	}
	return d.AuditJSON(transcriptJSON)
}

// AuditJSON is Audit for a list of attempts that's written in JSON. It refuses a field that's
// unknown, repeated or null, and a missing course or grade, where encoding/json would guess.
func (d *Degree) AuditJSON(transcriptJSON []byte) (*Report, error) {
	return ask[Report](d, func(heap *C.degree_audit_Heap, result *C.degree_audit_TextOrInvalid) C.degree_audit_TryStatus {
		return C.degree_audit_try_Degree_audit(heap, &d.handle, borrow(transcriptJSON), result)
	})
}

// Plan finds the steps that finish the degree, or that fill as many places as any could. It refuses
// the transcripts that Audit does. A degree that can't be finished isn't an error.
func (d *Degree) Plan(transcript []Attempt, options PlanOptions) (*Plan, error) {
	transcriptJSON, err := json.Marshal(orEmpty(transcript))
	if err != nil {
		return nil, err
	}
	return d.PlanJSON(transcriptJSON, options)
}

// PlanJSON is Plan for a list of attempts that's written in JSON, which it reads as AuditJSON does.
func (d *Degree) PlanJSON(transcriptJSON []byte, options PlanOptions) (*Plan, error) {
	lists := map[string][]string{"wishes": orEmpty(options.Wishes)}
	if options.Offered != nil {
		lists["offered"] = orEmpty(*options.Offered)
	}
	optionsJSON, err := json.Marshal(lists)
	if err != nil {
		return nil, err
	}
	return ask[Plan](d, func(heap *C.degree_audit_Heap, result *C.degree_audit_TextOrInvalid) C.degree_audit_TryStatus {
		return C.degree_audit_try_Degree_plan(heap, &d.handle, borrow(transcriptJSON), borrow(optionsJSON), result)
	})
}

// ask runs an export that reads a transcript, and decodes its answer.
func ask[T any](d *Degree, export func(*C.degree_audit_Heap, *C.degree_audit_TextOrInvalid) C.degree_audit_TryStatus) (*T, error) {
	d.mutex.RLock()
	defer d.mutex.RUnlock()
	if d.heap == nil {
		return nil, ErrClosed
	}

	// Each call has its own heap, so that one which stops doesn't take the Degree with it.
	heap := newHeap()
	defer freeHeap(heap)
	var result C.degree_audit_TextOrInvalid
	if err := call(func() C.degree_audit_TryStatus { return export(heap, &result) }); err != nil {
		return nil, err
	}
	if result.kind != C.degree_audit_TextOrInvalid_ok {
		return nil, refusal(ErrInvalidTranscript, unsafe.Pointer(&result.anon0))
	}
	return decode[T](goString(*(*C.degree_audit_Text)(unsafe.Pointer(&result.anon0))))
}

// Close waits for running audits and plans, and frees the Degree. Closing it again does nothing.
func (d *Degree) Close() {
	d.mutex.Lock()
	defer d.mutex.Unlock()
	if d.heap != nil {
		freeHeap(d.heap)
		d.heap = nil
	}
}

func decode[T any](answerJSON string) (*T, error) {
	decoder := json.NewDecoder(strings.NewReader(answerJSON))
	decoder.DisallowUnknownFields() // Report and Plan have to keep up with the library's.
	var answer T
	if err := decoder.Decode(&answer); err != nil {
		return nil, fmt.Errorf("reading the library's answer: %w", err)
	}
	return &answer, nil
}

// orEmpty keeps a nil slice from being written as null.
func orEmpty[T any](items []T) []T {
	if items == nil {
		return []T{}
	}
	return items
}

// call turns a panic in the library into an error.
func call(export func() C.degree_audit_TryStatus) error {
	// Why a call stopped is kept for each thread.
	runtime.LockOSThread()
	defer runtime.UnlockOSThread()
	if export() != C.degree_audit_RETURNED {
		return fmt.Errorf("the library stopped: %s", C.GoString(C.degree_audit_stopped()))
	}
	return nil
}

func refusal(kind error, invalid unsafe.Pointer) error {
	return fmt.Errorf("%w: %s", kind, goString((*C.degree_audit_Invalid)(invalid).message))
}

// The library keeps pointers to its heap, so that has to be in C's memory.
func newHeap() *C.degree_audit_Heap {
	heap := C.malloc(C.sizeof_degree_audit_Heap) // Unlike calloc, cgo's malloc never returns nil.
	clear(unsafe.Slice((*byte)(heap), C.sizeof_degree_audit_Heap))
	return (*C.degree_audit_Heap)(heap)
}

func freeHeap(heap *C.degree_audit_Heap) {
	C.degree_audit_free_heap(heap)
	C.free(unsafe.Pointer(heap))
}

func borrow(data []byte) C.degree_audit_Bytes {
	return C.degree_audit_Bytes{data: (*C.uint8_t)(unsafe.SliceData(data)), size: C.size_t(len(data))}
}

func goString(text C.degree_audit_Text) string {
	return string(unsafe.Slice((*byte)(unsafe.Pointer(text.data)), text.size))
}
