import ./samples { day, utc }

fn signed(guardian: Str, on: Int, boat: Answer, pickup: Str = "") -> Slip {
  Slip {
    id: "{guardian} {on}",
    child: "ann",
    guardian,
    dated: utc(day(on)),
    is_signed: true,
    activities: Map.of_pairs([("boat", boat)]),
    pickup,
  }
}

fn unsigned(guardian: Str, on: Int, boat: Answer, pickup: Str = "") -> Slip {
  Slip { ..signed(guardian, on, boat, pickup), is_signed: false }
}

fn boat(slips: [Slip]) -> Status {
  status = decide(slips, :activity("boat")).status
  expect decide(slips.reversed(), :activity("boat")).status == status
  status
}

test "one signed answer settles a question" {
  expect boat([signed("mom", 1, :yes)]) == :granted
  expect boat([signed("mom", 1, :no)]) == :refused
  expect boat([signed("mom", 1, :yes), signed("dad", 2, :blank)]) == :granted
}

test "silence isn't a yes" {
  expect boat([]) == :unanswered
  expect boat([signed("mom", 1, :blank)]) == :unanswered
  expect decide([signed("mom", 1, :yes)], :activity("zoo")).status == :unanswered
  expect decide([signed("mom", 1, :yes)], :trip).status == :unanswered
}

test "a guardian's later answer replaces their earlier one, but a blank doesn't" {
  expect boat([signed("mom", 1, :yes), signed("mom", 2, :no)]) == :refused
  expect boat([signed("mom", 1, :no), signed("mom", 2, :yes)]) == :granted
  expect boat([signed("mom", 1, :no), signed("mom", 2, :blank)]) == :refused
}

test "guardians who disagree leave it unresolved, until one changes their own answer" {
  expect boat([signed("dad", 1, :no), signed("mom", 2, :yes)]) == :conflicting
  expect boat([unsigned("dad", 1, :no), signed("mom", 2, :yes)]) == :conflicting
  expect boat([signed("dad", 1, :no), signed("mom", 2, :yes), signed("dad", 3, :yes)]) == :granted
}

test "a yes and a no with the same date conflict" {
  expect boat([signed("mom", 1, :yes), signed("mom", 1, :no)]) == :conflicting
}

test "an unsigned slip grants nothing, but its no suspends a yes" {
  expect boat([unsigned("mom", 1, :yes)]) == :unsigned
  expect boat([signed("mom", 1, :no), unsigned("mom", 2, :yes)]) == :unsigned
  expect boat([signed("mom", 1, :yes), unsigned("mom", 2, :no)]) == :unsigned
  expect boat([unsigned("mom", 1, :no), signed("mom", 2, :yes)]) == :granted
  expect boat([signed("mom", 1, :yes), unsigned("dad", 2, :yes)]) == :granted
}

test "a decision names the slips that still stand" {
  slips = [
    signed("mom", 1, :no),
    signed("dad", 2, :no),
    signed("mom", 3, :yes),
    signed("dad", 4, :blank),
  ]
  expect decide(slips, :activity("boat")).slips == ["dad 2", "mom 3"]
}

test "pickup goes to the adult on the latest signed slip" {
  first = signed("mom", 1, :blank, "Aunt Jo")
  expect decide_pickup([first, signed("mom", 2, :yes, " ")]).adult == "Aunt Jo"
  expect decide_pickup([first, signed("mom", 2, :blank, "Rosa")]).adult == "Rosa"
  expect decide_pickup([unsigned("dad", 2, :blank, " aunt jo"), first]).adult == "Aunt Jo"
}

test "a name's spelling doesn't depend on the order of the slips" {
  slips = [signed("mom", 1, :blank, "aunt jo"), signed("dad", 2, :blank, "Aunt Jo")]
  expect decide_pickup(slips).adult == "Aunt Jo"
  expect decide_pickup(slips.reversed()).adult == "Aunt Jo"

  tied = [signed("mom", 1, :blank, "aunt jo"), signed("dad", 1, :blank, "Aunt Jo")]
  expect decide_pickup(tied).adult == decide_pickup(tied.reversed()).adult
}

fn doubtful_pickup(slips: [Slip]) -> Status {
  pickup = decide_pickup(slips)
  expect pickup.adult is none
  pickup.decision.status
}

test "nobody is named for pickup while it's in doubt" {
  first = signed("mom", 1, :blank, "Aunt Jo")
  expect doubtful_pickup([]) == :unanswered
  expect doubtful_pickup([first, signed("dad", 2, :blank, "Rosa")]) == :conflicting
  expect doubtful_pickup([first, unsigned("mom", 2, :blank, "Rosa")]) == :unsigned
}

test "a pickup box that only looks empty is a blank" {
  first = signed("mom", 1, :blank, "Aunt Jo")
  expect decide_pickup([first, signed("mom", 2, :yes, "\u{200B}")]).adult == "Aunt Jo"
  expect decide_pickup([first, signed("dad", 2, :yes, "\u{FEFF} ")]).adult == "Aunt Jo"
}

test "a signed word for nobody refuses pickup, and an empty box doesn't undo that" {
  slips = [
    signed("mom", 1, :blank, "Aunt Jo"),
    signed("mom", 2, :blank, "N/A"),
    signed("mom", 3, :yes, ""),
    unsigned("dad", 3, :blank, "-"),
  ]
  expect decide_pickup(slips)
    == Pickup { decision: Decision { status: :refused, slips: ["mom 2", "dad 3"] }, adult: none }
}

test "a word for nobody is in doubt if it's unsigned or contradicted" {
  no = signed("mom", 1, :blank, "none")
  expect doubtful_pickup([unsigned("mom", 1, :blank, "none")]) == :unsigned
  expect doubtful_pickup([no, unsigned("mom", 2, :blank, "Rosa")]) == :unsigned
  expect doubtful_pickup([no, signed("mom", 1, :blank, "Rosa")]) == :conflicting
  expect doubtful_pickup([no, signed("dad", 2, :blank, "Rosa")]) == :conflicting
}

test "a character that can't be seen changes neither a name nor a word for nobody" {
  first = signed("mom", 1, :blank, "Aunt\u{200E} Jo")
  expect decide_pickup([first, signed("dad", 2, :blank, "Aunt Jo")]).adult == "Aunt Jo"
  expect decide_pickup([first, signed("mom", 2, :blank, "N/A\u{200B}")]).decision.status == :refused
}
