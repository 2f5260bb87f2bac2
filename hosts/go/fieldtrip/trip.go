package fieldtrip

import "time"

// Trip is all that the office knows so far. People and things are known by the caller's own IDs,
// so names and phone numbers can stay with the caller. The IDs in one list have to differ by more
// than case, outer spaces and characters that can't be seen, and a reference to one has to match it
// exactly.
type Trip struct {
	// AsOf is when the plan is made. It's required, and no slip may be dated later.
	AsOf time.Time `json:"as_of,omitzero"`
	// SentOut is the start of the day that the slips went out. It's required, and no slip may be
	// dated earlier. It may be after AsOf.
	SentOut time.Time `json:"sent_out,omitzero"`
	// InTeams gives each child one chaperone for the day. See Plan.Teams.
	InTeams bool `json:"in_teams,omitempty"`
	// Children who are next to each other here tend to share a group and a bus.
	Children []Child `json:"children,omitempty"`
	// Slips has every slip that came back, including old ones, in any order.
	Slips []Slip `json:"slips,omitempty"`
	Stops []Stop `json:"stops,omitempty"`
	// SittingOut is how the children who have no activity at a stop are looked after.
	SittingOut Supervision `json:"sitting_out"`
	Volunteers []Volunteer `json:"volunteers,omitempty"`
	// Buses are the ones that can be used, in order of preference.
	Buses []Bus `json:"buses,omitempty"`
}

// Child is a child on the roster.
type Child struct {
	ID string `json:"id"`
	// Guardians has the IDs of those who may sign for the child. There has to be at least one.
	Guardians []string `json:"guardians,omitempty"`
	IsAbsent  bool     `json:"is_absent,omitempty"`
	// Chaperone is the ID of the volunteer whose team the office wants the child in. If it's empty,
	// their wish is the first volunteer whose ID is exactly one of their Guardians.
	Chaperone string `json:"chaperone,omitempty"`
}

// Answer is what a slip says to one question.
type Answer string

const (
	Blank Answer = ""
	Yes   Answer = "yes"
	No    Answer = "no"
)

// Slip is one guardian's answers for one child.
type Slip struct {
	ID       string `json:"id"`
	Child    string `json:"child"`
	Guardian string `json:"guardian"`
	// Dated is required. A zero time is refused, since it would make this the oldest slip.
	// Exactly midnight, in its own Location, means that the slip has only a date. A slip with any
	// other time then replaces it only if it's dated at least 24 hours later.
	Dated    time.Time `json:"dated,omitzero"`
	IsSigned bool      `json:"is_signed,omitempty"`
	// Trip is whether the child may go on the trip at all.
	Trip Answer `json:"trip,omitempty"`
	// Activities has the answers by activity ID. One that's left out is Blank.
	Activities map[string]Answer `json:"activities,omitempty"`
	// Pickup is the name of the adult who will pick the child up, or empty. To say that no other
	// adult may, it's "-", "N/A", "NA", "no", "none", "nobody" or "no one", in any case.
	Pickup string `json:"pickup,omitempty"`
}

// Stop is one place on the trip. Stops come one after another, and a stop's activities run at the
// same time. The first is the main one, and the others are its alternatives, in order of preference.
type Stop struct {
	ID         string     `json:"id"`
	Activities []Activity `json:"activities,omitempty"`
	// Promised has the IDs of the children who were promised a place in the main activity, in any
	// order. They're placed first, if they attend, have a signed yes for it and fit its Capacity.
	Promised []string `json:"promised,omitempty"`
}

// Activity is something that needs permission. It may be offered at several stops, which have to
// write its ID exactly alike. One answer then covers them all.
type Activity struct {
	ID          string      `json:"id"`
	Supervision Supervision `json:"supervision"`
	// Capacity is how many children can take part: nil for no limit, or 0 if it's called off.
	Capacity *int `json:"capacity,omitempty"`
}

// Supervision says that a group has at most MaxChildren, and needs this many Adults however small
// it is. Both have to be at least 1.
type Supervision struct {
	MaxChildren int `json:"max_children"`
	Adults      int `json:"adults"`
}

// Volunteer is an adult who comes on the trip. List the teachers too.
type Volunteer struct {
	ID string `json:"id"`
	// Declines has the IDs of any activities that they won't supervise.
	Declines []string `json:"declines,omitempty"`
}

// Bus is a bus that the school can use.
type Bus struct {
	ID string `json:"id"`
	// Seats are for children and adults alike.
	Seats int `json:"seats"`
	// Adults is how many have to be on board: at least 1, and fewer than Seats.
	Adults int `json:"adults"`
}
