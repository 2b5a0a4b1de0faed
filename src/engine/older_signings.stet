// The allowance for signings that older builds saved.
//
// A step mustn't change a license that was granted after the step was given, and the engine tells
// that by their numbers. Older builds saved a signing's changes with no numbers. So the order of
// the log stands in for them: such a grant is later than just the steps that were saved before it
// was signed. That only matters to the steps that are still pending at the end of the log.
part of engine

// Steps are numbered from 1, so a grant with this number is earlier than all of them.
const before_every_step = 0

pub type OlderSignings {
  count: Int = 0,  // How many have been read so far.
  // By a license's name, what `count` was once its latest grant had been read.
  count_at_grant: Map<Text, Int> = Map(),
  // By a step's number, what `count` was when the step was first saved.
  count_at_step: Map<Int, Int> = Map(),
}

pub fn OlderSignings.new() -> OlderSignings { OlderSignings {} }

// Notes an older signing, and returns its changes in the form that's saved now.
pub fn OlderSignings.add(edit self, take changes: List<Change>) -> List<Accepted> {
  @count += 1
  var numbered = List<Accepted>()
  for change in take changes {
    if change is :grant(license) { @count_at_grant[license.name] = @count }
    numbered.push(Accepted { number: before_every_step, change })
  }

  numbered
}

// Notes the steps that an update saves for the first time. `before` is the deal as it was saved
// until then.
pub fn OlderSignings.note_steps(edit self, update: Update, before: read KeptDeal?) {
  match update {
    :kept(kept) => for pending in kept.pending { @count_at_step[pending.number] = @count }
    :queued(pending) => @count_at_step[pending.number] = @count
    :waits(pending, _) => if before?.pending.size == 0 { @count_at_step[pending.number] = @count }
    :accepted(_) | :halted(_) | :resumed | :aborted | :woken => {}
  }
}

// Once the whole log is read, numbers each older grant after the steps that were saved before it.
pub fn OlderSignings.number_grants(self, edit engine: Engine, kept_deals: Map<Text, KeptDeal>) {
  for _, kept in kept_deals {
    for pending in kept.pending {
      :change(change) = pending.step else continue
      name: Text = change.license_name()
      if @count_at_grant.get(name) is some(granted) and granted > @count_at_step[pending.number] {
        engine.grant_numbers[name] = max(engine.grant_numbers[name], pending.number + 1)
      }
    }
  }
}
