package fieldtrip

// Plan is the answer for one Trip. It refers to people and things by the trip's IDs.
type Plan struct {
	// Children has every child on the roster, in its order.
	Children []Permissions `json:"children"`
}

// Status is where a child's slips leave one question. Only Granted is a yes.
type Status string

const (
	// Granted means that a signed slip says yes, or names an adult, and nothing contradicts it.
	Granted Status = "granted"
	// Refused means that a signed slip says no, and nothing contradicts it.
	Refused Status = "refused"
	// Unanswered means that no slip answers the question.
	Unanswered Status = "unanswered"
	// Unsigned means that the latest answer needs a signature.
	Unsigned Status = "unsigned"
	// Conflicting means that the latest answers disagree.
	Conflicting Status = "conflicting"
)

// Decision is a Status, and the IDs of the slips whose answers still stand.
type Decision struct {
	Status Status   `json:"status"`
	Slips  []string `json:"slips"`
}

// Pickup says whether another adult may pick a child up.
type Pickup struct {
	Decision Decision `json:"decision"`
	// Adult is the name on the slip, and is empty unless the decision is Granted.
	Adult string `json:"adult,omitempty"`
}

// Permissions is where one child stands.
type Permissions struct {
	Child string `json:"child"`
	// IsAttending is true if Trip is Granted and the child isn't absent.
	IsAttending bool     `json:"is_attending"`
	Trip        Decision `json:"trip"`
	// Activities has a decision for every activity of the trip, by its ID.
	Activities map[string]Decision `json:"activities"`
	Pickup     Pickup              `json:"pickup"`
}
