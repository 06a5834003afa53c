// Runs the kind of count that an election calls for, with its recounts if they're wanted.
import ./count { OneSeatCount }
import ./election { Election }
import ./piles { Piles }
import ./ranking { Candidate }
import ./recount { OneSeatRecount }
import ./seats { MultiSeatCount, MultiSeatRecount }

// The recounts are none unless they were asked for.
pub type Outcome =
  | one_seat(OneSeatCount, List<OneSeatRecount>?)
  | multi_seat(MultiSeatCount, List<MultiSeatRecount>?)

pub spec fn Outcome.keeps_the_rules(
  self,
  valid: Size,
  declared: Election,
  withdrawn: [Candidate],
) -> Bool {
  rule = declared.rule
  match self {
    :one_seat(whole, recounts) => whole.keeps_the_rules(valid, rule, withdrawn)
      and if recounts is some(all) { recount.are_recounts(all, valid, rule, withdrawn) }
    :multi_seat(whole, recounts) => whole.keeps_the_rules(valid, rule, declared.seats, withdrawn)
      and if recounts is some(all) {
        seats.are_recounts(all, valid, rule, declared.seats, withdrawn)
      }
  }
}

pub fn decide(
  take piles: Piles,
  declared: Election,
  withdrawn: [Candidate],
  with_recounts: Bool,
) -> Outcome {
  claim result.keeps_the_rules((old piles).added, declared, withdrawn)

  rule = declared.rule
  if declared.seats > 1 {
    // The recounts are done first, so that the count can use up the piles.
    var recounts: List<MultiSeatRecount>? = none
    if with_recounts {
      recounts = seats.recount_each(piles, rule, declared.seats, withdrawn)
    }

    :multi_seat(seats.run(take piles, rule, declared.seats, withdrawn), recounts)
  } else if with_recounts {
    (whole, recounts) = recount.count_and_recount(take piles, rule, withdrawn)
    :one_seat(whole, recounts)
  } else {
    :one_seat(count.run(edit piles, rule, withdrawn), none)
  }
}
