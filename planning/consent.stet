// Works out where one child's slips leave each question. Every function here takes the slips of
// just that child, in any order.

part proofs/consent

import ./proofs/limits { max_list_size }
import ./text { is_visible, means_nobody, name_key }
import ./trip { Answer, Slip }

// What a slip answers with a yes or a no.
pub type Question = trip | activity(Text)

pub type Status =
  // A signed slip says yes, or names an adult for pickup, and nothing contradicts it.
  | granted
  // A signed slip says no, or that no other adult may pick up, and nothing contradicts it.
  | refused
  | unanswered
  // The latest answer needs a signature.
  | unsigned
  | conflicting

// `slips` has the IDs of the slips whose answers still stand, so that the office can pull them.
pub data Decision { status: Status, slips: List<Text> }

// `adult` is the name on the slip, and is there only if the decision is granted.
pub data Pickup { decision: Decision, adult: Text? }

pub fn Status.is_unresolved(self) -> Bool {
  match self {
    :granted | :refused => false
    :unanswered | :unsigned | :conflicting => true
  }
}

pub fn decide(slips: [Slip], question: Question) -> Decision {
  claim (result.status == :granted) == is_permitted(slips, question)
  claim is_answer_by(result, last_answers(slips, question), question)

  marks = slips.map(slip => mark(slip, reply_to(slip, question)))
  kept = standing(marks)
  prove every at, slip in slips {
    is_last_word(slips, slip, question, :yes)
      == (marks[at].reply == :yes and stands(marks, marks[at]))
  }

  prove every at, slip in slips {
    is_last_word(slips, slip, question, :no)
      == (marks[at].reply == :no and stands(marks, marks[at]))
  }

  proof answers_stand(marks, slips, question)
  proof answer_is_settled(kept, last_answers(slips, question), question)
  settle(kept)
}

pub fn decide_pickup(slips: [Slip]) -> Pickup {
  claim is_pickup_by(result.decision, last_pickups(slips))
  claim (result.adult is not none) == (result.decision.status == :granted)
  claim if result.adult is some(name) { may_pick_up(slips, name) }

  marks = slips.map(slip => mark(slip, pickup_reply(slip)))
  kept = standing(marks)
  proof pickups_stand(marks, slips)

  decision = settle(kept)
  proof pickup_is_settled(kept, last_pickups(slips))

  // Slips that agree may spell the name differently, and their order mustn't decide which is shown.
  signed = kept.filter(each => each.slip.is_signed)
  latest = signed.max_by(each => (each.slip.dated.moment, each.slip.pickup[..]))

  // The slip that gives the spelling names an adult, and every last word agrees with it.
  prove if decision.status == :granted and latest is some(chosen) {
    names_an_adult(chosen.slip) and every at, slip in slips {
      if stands(marks, marks[at]) { name_the_same_adult(chosen.slip, slip) }
    }
  }

  // Without this step, the proof needs the long search.
  prove if decision.status == :granted and latest is some(chosen) {
    may_pick_up(slips, chosen.slip.pickup)
  } by {
    if latest is some(chosen) { agreed_adult_may_pick_up(marks, slips, chosen.slip) }
  }

  Pickup { decision, adult: if decision.status == :granted { latest?.slip.pickup } else { none } }
}

// An adult's name is held as a key, so that "grandma rosa" agrees with "Grandma Rosa".
type Reply = blank | yes | no | adult(Text)

// What one slip says to the question at hand.
type Mark { slip: read Slip, reply: Reply }

fn mark(slip: Slip, take reply: Reply) -> Mark { Mark { slip, reply } }

fn reply_to(slip: Slip, question: Question) -> Reply {
  answer = match question {
    :trip => slip.trip
    :activity(id) => slip.activities.get(id) else Answer.blank
  }

  match answer {
    :blank => :blank
    :yes => :yes
    :no => :no
  }
}

fn pickup_reply(slip: Slip) -> Reply {
  if not is_visible(slip.pickup) { return :blank }
  if means_nobody(slip.pickup) { :no } else { :adult(name_key(slip.pickup)) }
}

// Returns the answers that haven't been replaced.
fn standing(marks: [Mark]) -> List<Mark> { marks.filter(each => stands(marks, each)) }

fn stands(marks: [Mark], one: Mark) -> Bool {
  one.reply != :blank and not marks.any(other => other.replaces(one))
}

fn Mark.replaces(self, earlier: Mark) -> Bool {
  @reply != :blank
    and @slip.is_signed
    and @slip.guardian == earlier.slip.guardian
    and @slip.dated.is_surely_after(earlier.slip.dated)
}

// A guardian's unsigned change of mind isn't a conflict, since their signature would settle it.
fn Mark.conflicts_with(self, other: Mark) -> Bool {
  @reply != other.reply
    and (@slip.guardian != other.slip.guardian or (@slip.is_signed and other.slip.is_signed))
}

fn settle(marks: [Mark]) -> Decision {
  Decision { status: status_of(marks), slips: marks.map(each => each.slip.id) }
}

fn status_of(marks: [Mark]) -> Status {
  claim (result is :granted | :refused) == any one in marks {
    one.slip.is_signed and every other in marks { other.reply == one.reply }
  }

  if marks.is_empty() { return :unanswered }
  if marks.any(one => marks.any(other => one.conflicts_with(other))) { return :conflicting }
  signed = marks.first_where(each => each.slip.is_signed) else return :unsigned
  if marks.any(each => each.reply != signed.reply) { return :unsigned }
  if signed.reply == :no { :refused } else { :granted }
}

// The rest states the rules for the claims. It shares only `is_visible`, `means_nobody` and
// `name_key` with the code above.

// Some guardian's last word is a signed yes, and no guardian's is a no, signed or not.
pub spec fn is_permitted(slips: [Slip], question: Question) -> Bool {
  opaque
  has_yes = any slip in slips { slip.is_signed and is_last_word(slips, slip, question, :yes) }
  has_no = any slip in slips { is_last_word(slips, slip, question, :no) }
  has_yes and not has_no
}

// The decision is just what the guardians' last words on the question call for.
pub spec fn is_answer_by(decision: Decision, last: [Slip], question: Question) -> Bool {
  opaque
  is_signed = any slip in last { slip.is_signed }
  is_disputed = any yes in last {
    any no in last {
      says(yes, question, :yes) and says(no, question, :no) and can_conflict(yes, no)
    }
  }

  (decision.status == :granted) == (is_signed and every slip in last { says(slip, question, :yes) })
    and (decision.status == :refused)
      == (is_signed and every slip in last { says(slip, question, :no) })
    and (decision.status == :conflicting) == is_disputed
    and (decision.status == :unanswered) == last.is_empty()
    and decision.slips == last.map(slip => slip.id)
}

pub spec fn last_answers(slips: [Slip], question: Question) -> [Slip] {
  slips.filter(slip => is_last_answer(slips, slip, question))
}

pub spec fn is_last_answer(slips: [Slip], slip: Slip, question: Question) -> Bool {
  is_last_word(slips, slip, question, :yes) or is_last_word(slips, slip, question, :no)
}

// The slip gives this answer, and its guardian has signed no later one.
pub spec fn is_last_word(slips: [Slip], slip: Slip, question: Question, answer: Answer) -> Bool {
  says(slip, question, answer) and every later in slips {
    if is_signed_after(later, slip) {
      not says(later, question, :yes) and not says(later, question, :no)
    }
  }
}

pub spec fn says(slip: Slip, question: Question, answer: Answer) -> Bool {
  match question {
    :trip => slip.trip == answer
    :activity(id) => slip.activities.get(id) == answer
  }
}

pub spec fn is_signed_after(later: Slip, slip: Slip) -> Bool {
  gap = later.dated.moment.micros() - slip.dated.moment.micros()
  later.is_signed
    and later.guardian == slip.guardian
    and gap > 0
    and (slip.dated.has_time or not later.dated.has_time or gap >= 24h.micros())
}

// The decision is just what the guardians' last words on pickup call for. It's settled if one is
// signed and all agree, whether on an adult or on nobody.
pub spec fn is_pickup_by(decision: Decision, last: [Slip]) -> Bool {
  opaque
  is_signed = any slip in last { slip.is_signed }
  is_agreed = any one in last {
    one.is_signed and every other in last { name_the_same_adult(one, other) }
  }

  is_disputed = any one in last {
    any other in last { not agree_on_pickup(one, other) and can_conflict(one, other) }
  }

  (decision.status == :granted) == is_agreed
    and (decision.status == :conflicting) == is_disputed
    and (decision.status == :unanswered) == last.is_empty()
    and (decision.status == :refused)
      == (is_signed and every slip in last { means_nobody(slip.pickup) })
    and decision.slips == last.map(slip => slip.id)
}

pub spec fn last_pickups(slips: [Slip]) -> [Slip] {
  slips.filter(slip => is_last_pickup(slips, slip))
}

// They're from two guardians, or one guardian signed both.
pub spec fn can_conflict(one: Slip, other: Slip) -> Bool {
  one.guardian != other.guardian or (one.is_signed and other.is_signed)
}

// The slip has an answer on pickup, and its guardian has signed no later one that does.
pub spec fn is_last_pickup(slips: [Slip], slip: Slip) -> Bool {
  answers_pickup(slip) and every later in slips {
    if is_signed_after(later, slip) { not answers_pickup(later) }
  }
}

pub spec fn answers_pickup(slip: Slip) -> Bool { is_visible(slip.pickup) }

pub spec fn names_an_adult(slip: Slip) -> Bool {
  answers_pickup(slip) and not means_nobody(slip.pickup)
}

pub spec fn name_the_same_adult(one: Slip, other: Slip) -> Bool {
  names_an_adult(one) and name_key(one.pickup) == name_key(other.pickup)
}

pub spec fn agree_on_pickup(one: Slip, other: Slip) -> Bool {
  name_the_same_adult(one, other) or (means_nobody(one.pickup) and means_nobody(other.pickup))
}

// A signed slip has this name, and any guardian who named someone else, or nobody, has since
// signed another answer.
pub spec fn may_pick_up(slips: [Slip], name: Str) -> Bool {
  opaque
  is_signed_for = any slip in slips {
    slip.is_signed and names_an_adult(slip) and slip.pickup == name
  }

  is_signed_for and every slip in slips {
    not answers_pickup(slip)
      or name_key(slip.pickup) == name_key(name)
      or any later in slips { is_signed_after(later, slip) and answers_pickup(later) }
  }
}
