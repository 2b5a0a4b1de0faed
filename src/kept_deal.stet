// What's saved of a kept deal: all of it when it's first kept, and then an update for each event.
import ./command { Step }
import ./register { Accepted }

// `number` is the step's place among the steps of all deals, across runs.
pub data Pending { number: Int, step: Step }

pub type Status =
  | open
  | waiting(deals: List<Text>)  // As last reported. After a kill or a mistake, some may be gone.
  | halted(refusal: Text)       // Refused, and not resumed since. This is the line that said so.

pub data KeptDeal {
  accepted: List<Accepted> = [],
  pending: Deque<Pending> = Deque(),
  status: Status = :open,
}

// A step that's answered at once is never saved as queued, so that it takes just one record.
pub type Update =
  | kept(KeptDeal)
  | queued(Pending)
  | accepted(Accepted)
  | waits(Pending, deals: List<Text>)
  | halted(refusal: Text)
  | resumed
  | aborted
  | woken  // The wait is over, though none of its deals has finished.

// Applies an update to the kept deals, and returns whether it fits them.
pub fn apply(edit kept_deals: Map<Text, KeptDeal>, deal: Text, update: Update) -> Bool {
  claim every other: Text {
    other == deal or kept_deals.get(other) == (old kept_deals).get(other)
  }

  // A refusal is remembered until the deal is resumed or aborted.
  claim if result and update is :halted(refusal) {
    kept_deals.get(deal)?.status == :halted(refusal)
  }

  claim if (old kept_deals).get(deal)?.status is some(:halted(_))
      and update is not (:resumed | :aborted) {
    not result and kept_deals.get(deal) == (old kept_deals).get(deal)
  }

  edit kept = kept_deals.get(deal) else {
    :kept(first) = update else return false
    kept_deals[deal] = first
    return true
  }

  if kept.status is :halted(_) and update is not (:resumed | :aborted) { return false }
  match update {
    :kept(_) => return false
    :queued(pending) => kept.pending.push_back(pending)
    :accepted(accepted) => {
      kept.pending.pop_front()
      kept.accepted.push(accepted)
      kept.status = :open
    }
    :waits(pending, deals) => {
      if kept.pending.is_empty() { kept.pending.push_back(pending) }
      kept.status = :waiting(deals)
    }
    :halted(refusal) => {
      kept.pending.clear()
      kept.status = :halted(refusal)
    }
    :resumed | :woken => kept.status = :open
    :aborted => kept_deals.swap_remove(deal)
  }

  true
}
