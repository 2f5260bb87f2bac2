package fieldtrip

// Missing is everything that the office still has to find.
type Missing struct {
	Families []Family `json:"families"`
	// Groups and Buses are the ones that are short of adults.
	Groups []ShortGroup `json:"groups"`
	Buses  []ShortBus   `json:"buses"`
	// Adults is how many more volunteers fill all of those, if they decline nothing. It isn't their
	// sum, since one adult rides a bus and has a group at each stop.
	Adults int `json:"adults"`
	// Seats is how many more it takes, counting the volunteers who have yet to be found.
	Seats int `json:"seats"`
}

// Family is a call to make. Children who have the same guardians are one family.
type Family struct {
	Guardians []string `json:"guardians"`
	Needs     []Need   `json:"needs"`
}

// Topic is what a Need is about.
type Topic string

const (
	TopicTrip     Topic = "trip"
	TopicActivity Topic = "activity"
	TopicPickup   Topic = "pickup"
)

// Need is an unresolved question about one child.
type Need struct {
	Child string `json:"child"`
	Topic Topic  `json:"topic"`
	// Activity is empty unless the topic is TopicActivity.
	Activity string   `json:"activity,omitempty"`
	Decision Decision `json:"decision"`
}

// ShortGroup is a group that needs more Adults.
type ShortGroup struct {
	Stop string `json:"stop"`
	// Group is the index in that stop's Groups.
	Group int `json:"group"`
	// Activity is empty for children who sit out.
	Activity string `json:"activity,omitempty"`
	Adults   int    `json:"adults"`
}

// ShortBus is a bus that needs more Adults.
type ShortBus struct {
	Bus    string `json:"bus"`
	Adults int    `json:"adults"`
}
