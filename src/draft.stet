// What's saved of a kept deal: all of it when it's first kept, and then an update for each event.
import ./command { Step }
import ./register { Accepted }

// `number` is the step's place among the steps of all deals, across runs.
pub data Pending { number: Int, step: Step }

pub type Status =
  | open
  | waiting(deals: List<Text>)  // As last reported. After a kill or a mistake, some may be gone.
  | halted(refusal: Text)       // Refused, and not resumed since. This is the line that said so.

pub data Draft {
  accepted: List<Accepted> = [],
  pending: Deque<Pending> = Deque(),
  status: Status = :open,
}

// A step that's answered at once is never saved as queued, so that it takes just one record.
pub type Update =
  | kept(Draft)
  | queued(Pending)
  | accepted(Accepted)
  | waits(Pending, deals: List<Text>)
  | halted(refusal: Text)
  | resumed
  | aborted
  | woken  // The wait is over, though none of its deals has finished.

// Applies an update to the kept deals, and returns whether it fits them.
pub fn apply(edit drafts: Map<Text, Draft>, deal: Text, update: Update) -> Bool {
  claim every other: Text {
    other == deal or drafts.get(other) == (old drafts).get(other)
  }

  // A refusal is remembered until the deal is resumed or aborted.
  claim if result and update is :halted(refusal) { drafts.get(deal)?.status == :halted(refusal) }
  claim if (old drafts).get(deal)?.status is some(:halted(_))
      and update is not (:resumed | :aborted) {
    not result and drafts.get(deal) == (old drafts).get(deal)
  }

  edit draft = drafts.get(deal) else {
    :kept(first) = update else return false
    drafts[deal] = first
    return true
  }

  if draft.status is :halted(_) and update is not (:resumed | :aborted) { return false }
  match update {
    :kept(_) => return false
    :queued(pending) => draft.pending.push_back(pending)
    :accepted(accepted) => {
      draft.pending.pop_front()
      draft.accepted.push(accepted)
      draft.status = :open
    }
    :waits(pending, deals) => {
      if draft.pending.is_empty() { draft.pending.push_back(pending) }
      draft.status = :waiting(deals)
    }
    :halted(refusal) => {
      draft.pending.clear()
      draft.status = :halted(refusal)
    }
    :resumed | :woken => draft.status = :open
    :aborted => drafts.swap_remove(deal)
  }

  true
}
