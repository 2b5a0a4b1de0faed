// What a script can ask the engine to do.
import ./register { Change }
import ./trees { Branches }

pub type Step = change(Change) | commit

pub type Command =
  | branch(Branches)
  | begin(deal: Text)
  | step(deal: Text, Step)
  | abort(deal: Text)
  | keep(deal: Text)
  | resume(deal: Text)
  // Lets kept deals go on, if the last run left them with a step to run or a wait that's not
  // needed.
  | start_run
  // Drops the deals that aren't kept, and lets those that waited for them go on.
  | end_run

pub fn Command.deal_name(self) -> Str? {
  match self {
    :begin(deal) | :step(deal, _) | :abort(deal) | :keep(deal) | :resume(deal) => deal
    :branch(_) | :start_run | :end_run => none
  }
}

// A command that doesn't fit those before it, and so has done nothing.
pub type Misuse =
  | not_open(deal: Text)
  | already_open(deal: Text)
  | after_commit(deal: Text)
  | not_halted(deal: Text)

Misuse is Shown {
  fn text(self) -> Text {
    match self {
      :not_open(deal) => "no deal named {deal} is open"
      :already_open(deal) => "the deal {deal} is already open"
      :after_commit(deal) => "the deal {deal} is already waiting to commit"
      :not_halted(deal) => "the deal {deal} has nothing to resume"
    }
  }
}
