// Shows that the marks that stand are the guardians' last words, and so are settled by the rules.

part of consent

spec fn are_answers(marks: [Mark], slips: [Slip], question: Question) -> Bool {
  marks.size == slips.size and every at, each in marks {
    identical(each.slip, slips[at])
      and each.reply is :yes | :no
      and (each.reply == :yes) == says(slips[at], question, :yes)
      and (each.reply == :no) == says(slips[at], question, :no)
  }
}

proof fn answer_is_settled(marks: [Mark], last: [Slip], question: Question) {
  require marks.size <= max_list_size, are_answers(marks, last, question)
  claim is_answer_by(settle(marks), last, question)
}

proof fn answers_stand(marks: [Mark], slips: [Slip], question: Question) {
  require marks.size == slips.size <= max_list_size
  require every at, slip in slips {
    identical(marks[at].slip, slip)
      and (marks[at].reply == :yes) == says(slip, question, :yes)
      and (marks[at].reply == :no) == says(slip, question, :no)
      and marks[at].reply is not :adult(_)
  }

  claim are_answers(standing(marks), last_answers(slips, question), question)

  prove every at, slip in slips {
    is_last_answer(slips, slip, question) == stands(marks, marks[at])
  }

  prove every count in 0..=slips.size {
    are_answers(
      marks[..count].filter(each => stands(marks, each)),
      slips[..count].filter(slip => is_last_answer(slips, slip, question)),
      question,
    )
  }
}

spec fn are_pickups(marks: [Mark], slips: [Slip]) -> Bool {
  marks.size == slips.size and every at, each in marks {
    identical(each.slip, slips[at])
      and answers_pickup(each.slip)
      and if means_nobody(each.slip.pickup) {
        each.reply == :no
      } else {
        each.reply is :adult(key) and key == name_key(each.slip.pickup)
      }
  }
}

proof fn pickup_is_settled(marks: [Mark], last: [Slip]) {
  require marks.size <= max_list_size, are_pickups(marks, last)
  claim is_pickup_by(settle(marks), last)
}

proof fn pickups_stand(marks: [Mark], slips: [Slip]) {
  require marks.size == slips.size <= max_list_size
  require every slip in slips { pickup_reply(slip) returns _ }
  require every at, each in marks {
    identical(each.slip, slips[at]) and each.reply == pickup_reply(slips[at])
  }

  claim are_pickups(standing(marks), last_pickups(slips))
  claim every at, slip in slips { is_last_pickup(slips, slip) == stands(marks, marks[at]) }

  prove every at, slip in slips { (marks[at].reply != :blank) == answers_pickup(slip) }
  prove every at, slip in slips { is_last_pickup(slips, slip) == stands(marks, marks[at]) }
  prove every count in 0..=slips.size {
    are_pickups(
      marks[..count].filter(each => stands(marks, each)),
      slips[..count].filter(slip => is_last_pickup(slips, slip)),
    )
  }
}

proof fn agreed_adult_may_pick_up(marks: [Mark], slips: [Slip], chosen: Slip) {
  require marks.size == slips.size <= max_list_size
  require any slip in slips {
    slip.is_signed and names_an_adult(slip) and slip.pickup == chosen.pickup
  }

  require every at, slip in slips { is_last_pickup(slips, slip) == stands(marks, marks[at]) }
  require every at, slip in slips {
    if stands(marks, marks[at]) { name_the_same_adult(chosen, slip) }
  }

  claim may_pick_up(slips, chosen.pickup)
}
