// Runs the steps of concurrent deals. It only works in memory: its events say what to save.
import sorted { SortedMap }
import ./license { Clash, License, is_real }
import ./register { Change, Obstacle, Outcome, Refusal, Register }
import ./trees { Branches, Trees }
import ./waits { Waits }

pub type Step = change(Change) | commit

pub type Command = branch(Branches) | begin(deal: Text) | step(deal: Text, Step) | abort(deal: Text)

pub type Event = grew(Branches) | deal(name: Text, News)

pub type News =
  | accepted(Change)
  | waits(Change, List<Obstacle>)
  | refused(Change, Refusal)
  | would_deadlock(Change, Obstacle)
  | already_signed  // A deal began with the name of a signed one, and so is refused.
  | skipped(Step)   // The deal was refused or aborted before it got to this step.
  | signed(List<Change>)
  | aborted

// A command that doesn't fit those before it, and so has done nothing.
pub type Misuse = not_open(deal: Text) | already_open(deal: Text) | after_commit(deal: Text)

Misuse is Shown {
  fn text(self) -> Text {
    match self {
      :not_open(deal) => "no deal named {deal} is open"
      :already_open(deal) => "the deal {deal} is already open"
      :after_commit(deal) => "the deal {deal} is already waiting to commit"
    }
  }
}

// `number` is the step's place among the steps of all deals.
data Pending { number: Int, step: Step }

pub type Engine {
  pub readonly trees: Trees = Trees.new(),
  pub readonly register: Register = Register.new(),
  pub readonly signed_deals: Set<Text> = Set(),
  // Each open deal's steps that haven't run yet. Between commands, the first of them is waiting.
  open: Map<Text, Deque<Pending>> = Map(),
  refused: Set<Text> = Set(),
  waits: Waits = Waits.new(),
  // The deals that can run their next step, by its number. It's empty between commands.
  ready: SortedMap<Int, Text> = SortedMap.new(),
  step_count: Int = 0,
  events: List<Event> = [],
}
  // A deal that has finished holds no rights, and nobody is left waiting for it.
  claim every name: Text {
    if @register.hold(name) is some(hold) { @open.has(hold.deal) }
  }
  claim every deal: Text {
    if @waits.awaited_by(deal) is some(awaited) {
      @open.has(deal) and awaited.size > 0 and every other in awaited { @open.has(other) }
    }
  }

pub fn Engine.new() -> Engine { Engine {} }

pub fn Engine.open_deals(self) -> List<Text> { @open.keys().sorted() }

// Carries out the command and every step that it unblocks, and returns what happened, in order.
pub fn Engine.execute(edit self, command: Command) -> List<Event> {
  match command {
    :branch(branches) => if @trees.add(branches) { @events.push(:grew(branches)) }
    :begin(deal) => @begin(deal)
    :step(deal, step) => @enqueue(deal, step)
    :abort(deal) => @abort(deal)
  }

  while @ready.pop_first() is some(earliest) { @run_next_step(earliest.value) }
  replace(edit @events, [])
}

// Signs a saved deal again, under the same checks, and returns whether it passed them.
pub fn Engine.restore(edit self, deal: Text, changes: [Change]) -> Bool {
  for change in changes {
    invariant every name: Text {
      if @register.hold(name) is some(hold) { hold.deal == deal or @open.has(hold.deal) }
    }

    if @register.propose(deal, change) is not :accepted {
      @register.drop(deal)
      return false
    }
  }

  _ = @register.sign(deal)
  @signed_deals.add(deal)
}

fn Engine.begin(edit self, deal: Text) {
  if @open.has(deal) { fail Misuse.already_open(deal) }
  if @signed_deals.has(deal) {
    @refused.add(deal)
    @tell(deal, :already_signed)
  } else {
    @refused.swap_remove(deal)
    @open[deal] = Deque()
  }
}

fn Engine.enqueue(edit self, deal: Text, step: Step) {
  if @refused.has(deal) { return @tell(deal, :skipped(step)) }
  edit steps = @open.get(deal) else fail Misuse.not_open(deal)
  if steps.last()?.step == :commit { fail Misuse.after_commit(deal) }

  @step_count += 1
  steps.push_back(Pending { number: @step_count, step })
  if not @waits.has(deal) { @schedule(deal) }
}

// An abort doesn't queue behind a waiting step, since it's the way to give up waiting.
fn Engine.abort(edit self, deal: Text) {
  if @refused.has(deal) { return }
  if not @open.has(deal) { fail Misuse.not_open(deal) }

  @tell(deal, :aborted)
  @drop(deal)
}

fn Engine.schedule(edit self, deal: Text) {
  if @open[deal].first() is some(next) { _ = @ready.put(next.number, deal) }
}

fn Engine.run_next_step(edit self, deal: Text) {
  next = @open[deal].pop_front() else panic("a deal is ready only if it has a step")
  :change(change) = next.step else return @sign(deal)
  match @in_concrete_terms(change, @register.propose(deal, change)) {
    :accepted => {
      @tell(deal, :accepted(change))
      @schedule(deal)
    }
    :refused(refusal) => @refuse(deal, :refused(change, refusal))
    :waits(obstacles) => {
      @waits.add(deal, obstacles.map(obstacle => obstacle.deal)) catch deadlock {
        cause = obstacles.first_where(obstacle => obstacle.deal == deadlock.blocker)
          else panic("a deadlock names one of the blockers")
        return @refuse(deal, :would_deadlock(change, cause))
      }

      @tell(deal, :waits(change, obstacles))
      @open[deal].push_front(next)
    }
  }
}

fn Engine.sign(edit self, deal: Text) {
  @signed_deals.add(deal)
  @tell(deal, :signed(@register.sign(deal)))
  @close(deal)
}

// One refusal ends the whole deal, or its commit would sign half of a bargain.
fn Engine.refuse(edit self, deal: Text, take why: News) {
  @refused.add(deal)
  @tell(deal, why)
  @drop(deal)
}

fn Engine.drop(edit self, deal: Text) {
  @register.drop(deal)
  @close(deal)
}

fn Engine.close(edit self, deal: Text) {
  proved require every name: Text { @register.hold(name)?.deal != deal }

  woken = @waits.finish(deal)
  left = @open.swap_remove(deal) else panic("only an open deal finishes")
  for pending in left { @tell(deal, :skipped(pending.step)) }
  for waiter in woken { @schedule(waiter) }
}

fn Engine.tell(edit self, deal: Text, take news: News) { @events.push(:deal(deal, news)) }

// Moves each of the outcome's clashes down to a single place and use.
fn Engine.in_concrete_terms(self, change: Change, take outcome: Outcome) -> Outcome {
  :grant(license) = change else return outcome
  match outcome {
    :refused(:clash(clash)) => :refused(:clash(@concrete(license, clash)))
    :waits(obstacles) => :waits(obstacles.map(obstacle => {
      Obstacle { ..obstacle, clash: obstacle.clash.map(clash => @concrete(license, clash)) }
    }))
    :accepted | :refused(_) => outcome
  }
}

fn Engine.concrete(self, proposed: License, clash: Clash) -> Clash {
  claim if is_real(clash, proposed) { is_real(result, proposed) }

  Clash { ..clash, right: @trees.most_concrete(proposed.scope, clash.rival.scope, clash.right) }
}
