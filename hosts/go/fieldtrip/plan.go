package fieldtrip

// Plan is the answer for one Trip. It refers to people and things by the trip's IDs.
type Plan struct {
	// IsReady is true if nothing is missing.
	IsReady bool    `json:"is_ready"`
	Missing Missing `json:"missing"`
	// Children has every child on the roster, in its order.
	Children []Permissions `json:"children"`
	Stops    []StopPlan    `json:"stops"`
	Seating  Seating       `json:"seating"`
	// Teams are in the volunteers' order. This and Unmatched are empty unless the trip is InTeams.
	Teams []Team `json:"teams"`
	// Unmatched has the attending children whose wish isn't their chaperone. The plan can still be
	// ready.
	Unmatched []string `json:"unmatched"`
}

// Status is where a child's slips leave one question. Only Granted is a yes.
type Status string

const (
	// Granted means that a signed slip says yes, or names an adult, and nothing contradicts it.
	Granted Status = "granted"
	// Refused means that a signed slip says no, and nothing contradicts it.
	Refused Status = "refused"
	// Unanswered means that no slip answers the question.
	Unanswered Status = "unanswered"
	// Unsigned means that the latest answer needs a signature.
	Unsigned Status = "unsigned"
	// Conflicting means that the latest answers disagree.
	Conflicting Status = "conflicting"
)

// Decision is a Status, and the IDs of the slips whose answers still stand.
type Decision struct {
	Status Status   `json:"status"`
	Slips  []string `json:"slips"`
}

// Pickup says whether another adult may pick a child up. If it's Refused, only guardians may.
type Pickup struct {
	Decision Decision `json:"decision"`
	// Adult is the name on the slip, and is empty unless the decision is Granted. It's just as
	// the guardian wrote it, and may have line breaks, so escape it when you print it.
	Adult string `json:"adult,omitempty"`
}

// Permissions is where one child stands.
type Permissions struct {
	Child string `json:"child"`
	// IsAttending is true if Trip is Granted and the child isn't absent.
	IsAttending bool     `json:"is_attending"`
	Trip        Decision `json:"trip"`
	// Activities has a decision for every activity of the trip, by its ID.
	Activities map[string]Decision `json:"activities"`
	Pickup     Pickup              `json:"pickup"`
}

// StopPlan has the lists for one stop. Every attending child is in exactly one of its groups.
type StopPlan struct {
	Stop string `json:"stop"`
	// Groups are in the order of the stop's activities, with the children who sit out last.
	Groups []Group `json:"groups"`
	// Alternatives has the children who aren't in the stop's main activity.
	Alternatives []Alternative `json:"alternatives"`
	// SpareAdults are the volunteers who aren't in any group here.
	SpareAdults []string `json:"spare_adults"`
}

// Group is some children and the adults who look after them.
type Group struct {
	// Activity is empty if these children are sitting the stop out.
	Activity      string   `json:"activity,omitempty"`
	Children      []string `json:"children"`
	Adults        []string `json:"adults"`
	AdultsMissing int      `json:"adults_missing"`
	// IsReady is true if the group has all of its adults.
	IsReady bool `json:"is_ready"`
}

// Reason is why a child isn't in a stop's main activity.
type Reason string

const (
	// ReasonNoRoom means that the child has permission, but the activity is full or called off.
	ReasonNoRoom      Reason = "no_room"
	ReasonRefused     Reason = "refused"
	ReasonUnanswered  Reason = "unanswered"
	ReasonUnsigned    Reason = "unsigned"
	ReasonConflicting Reason = "conflicting"
)

// Alternative says what a child does in place of a stop's main activity, and why.
type Alternative struct {
	Child  string `json:"child"`
	Reason Reason `json:"reason"`
	// Activity is empty if the child sits out.
	Activity string `json:"activity,omitempty"`
}

// Seating says who rides which bus, for the whole trip.
type Seating struct {
	// Buses has the ones that are needed, which are the first few of the trip's.
	Buses                []BusList `json:"buses"`
	ChildrenWithoutSeats []string  `json:"children_without_seats"`
	AdultsWithoutSeats   []string  `json:"adults_without_seats"`
}

// BusList is one bus's riders.
type BusList struct {
	Bus      string   `json:"bus"`
	Children []string `json:"children"`
	Adults   []string `json:"adults"`
	// AdultsMissing is how many more adults it needs. Seats are kept for them.
	AdultsMissing int `json:"adults_missing"`
	// IsReady is true if the bus has all of its adults.
	IsReady bool `json:"is_ready"`
}

// Team is one volunteer and their children for the day, who all ride the same bus. It has at least
// one child.
type Team struct {
	Chaperone string   `json:"chaperone"`
	Bus       string   `json:"bus"`
	Children  []string `json:"children"`
	// Handovers has one for each stop where a child isn't in the chaperone's group, ordered by stop
	// and then by roster. The plan can still be ready.
	Handovers []Handover `json:"handovers"`
}

// Handover says where a child is while they aren't with their chaperone.
type Handover struct {
	Stop  string `json:"stop"`
	Child string `json:"child"`
	// Group is the index of the child's group in that stop's Groups.
	Group int `json:"group"`
}
