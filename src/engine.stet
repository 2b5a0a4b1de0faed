// Runs the steps of concurrent deals. It only works in memory: its events say what to save.
// This file schedules the steps. The parts in engine/ review waits, read a store back and define
// the claims' terms.
import sorted { SortedMap }
import ./command { Command, Misuse, Step }
import ./concrete { with_concrete_clashes }
import ./kept_deal { KeptDeal, Pending, Update }
import ./license { License }
import ./news { Event, News, is_real_for, name_real_rights, names_real_rights }
import ./outcome { Obstacle, Outcome }
import ./picture { Picture, blocks }
import ./register { Accepted, Change, Register }
import ./report { news_lines }
import ./rules { is_blocked, is_due, is_due_to_rights, is_recorded, wanted }
import ./trees { Branches, Trees }
import ./waits { Waits }

part engine/older_signings, engine/restoring, engine/specs, engine/wait_review

// A halted deal is a kept one that's been refused, and hasn't been resumed since.
type Standing = unkept | kept | halted

data Deal {
  // The steps that haven't run yet. Between commands, the first of them is waiting.
  steps: Deque<Pending> = Deque(),
  standing: Standing = :unkept,
}

pub type Engine {
  pub readonly trees: Trees = Trees.new(),
  pub readonly register: Register = Register.new(),
  pub readonly signed_deals: Set<Text> = Set(),
  open: Map<Text, Deal> = Map(),
  refused: Set<Text> = Set(),  // The deals that a refusal has ended.
  waits: Waits = Waits.new(),
  // The deals that can run their next step, by its number. It's empty between commands.
  ready: SortedMap<Int, Text> = SortedMap.new(),
  last_number: Int = 0,  // That of the latest step to be given or accepted.
  // By a license's name, the number that its latest grant was accepted with.
  grant_numbers: Map<Text, Int> = Map(),
  events: List<Event> = [],
}
  // A deal that has finished holds no rights, and nobody is left waiting for it.
  claim every name: Text {
    if @register.hold(name) is some(hold) { @open.has(hold.deal) }
  }
  claim every deal: Text {
    if @waits.awaited_by(deal) is some(awaited) {
      @open.has(deal) and awaited.size > 0 and every other in awaited { @open.has(other) }
    }
  }
  claim name_real_rights(@events)
  // A halted deal has no step left to run, and so no commit.
  claim every _, state in @open { state.standing != :halted or state.steps.is_empty() }
  // Whatever is accepted next is later than every step that's been given.
  claim every _, state in @open {
    every pending in state.steps { pending.number <= @last_number }
  }

pub fn Engine.new() -> Engine { Engine {} }

pub fn Engine.open_deals(self) -> List<Text> { @open.keys().sorted() }

pub fn Engine.is_waiting(self, deal: Text) -> Bool { @waits.has(deal) }

fn Engine.is_kept(self, deal: Text) -> Bool { @open.get(deal)?.standing is some(:kept | :halted) }

fn Engine.is_halted(self, deal: Text) -> Bool { @open.get(deal)?.standing == :halted }

// Carries out the command and every step that it unblocks, and returns what happened, in order.
pub fn Engine.execute(edit self, command: Command) -> List<Event> {
  claim if succeeds { name_real_rights(result) }

  // The signed licenses change only if an event says so, and so has the store save the deal.
  claim (succeeds and has_signing(result)) or @register.same_signed(old @register)
  claim @preserves_holds(old self)
  claim @trees.adds_none_too_alike(old @trees)

  // A kept deal stays open, and so holds its rights, unless the store is told that it has ended.
  claim every deal: Text {
    if (old self).is_kept(deal) { @is_kept(deal) or (succeeds and saves_end(result, deal)) }
  }

  // A kept deal that's been refused stays open and unsigned, until it's resumed or aborted.
  claim every deal: Text {
    if (old self).is_halted(deal) and command != :resume(deal) and command != :abort(deal) {
      @is_halted(deal) and if succeeds { never_signs(result, (old @events).size, deal) }
    }
  }

  @take_in(command)
  @run_ready_steps()
  replace(edit @events, [])
}

fn Engine.take_in(edit self, command: Command) {
  claim @register.same_signed(old @register) and @preserves_holds(old self)
  claim @trees.adds_none_too_alike(old @trees)
  claim @preserves_kept_deals(old self)
  claim if fails {
    every deal: Text {
      if (old self).is_kept(deal) { @is_kept(deal) }
    }
  }

  claim (old @events).size <= @events.size
  claim every at in (old @events).size..@events.size { @events[at] is not :deal(_, :signed(_)) }
  claim every deal: Text {
    if (old self).is_halted(deal) and command != :resume(deal) and command != :abort(deal) {
      @is_halted(deal)
    }
  }

  match command {
    :branch(branches) => if @trees.add(branches) { @events.push(:grew(branches)) }
    :begin(deal) => @begin(deal)
    :step(deal, step) => @enqueue(deal, step)
    :abort(deal) => @abort(deal)
    :keep(deal) => @keep(deal)
    :resume(deal) => @resume(deal)
    :start_run => @start_run()
    :end_run => @end_run()
  }
}

fn Engine.run_ready_steps(edit self) {
  claim has_signing(@events) or @register.same_signed(old @register)
  claim @preserves_holds(old self)
    and @preserves_halts(old self)
    and @preserves_kept_deals(old self)
  claim identical(@trees, old @trees)
  claim every deal, _ in @open { (old @open).has(deal) }

  while @ready.pop_first() is some(earliest) {
    invariant @preserves_holds(old self)
      and @preserves_halts(old self)
      and @preserves_kept_deals(old self)

    @run_next_step(earliest.value)
  }
}

fn Engine.begin(edit self, deal: Text) {
  if @open.has(deal) { fail Misuse.already_open(deal) }
  if @signed_deals.has(deal) {
    @refused.add(deal)
    @tell(deal, :already_signed)
  } else {
    @refused.swap_remove(deal)
    @open[deal] = Deal {}
  }
}

fn Engine.enqueue(edit self, deal: Text, step: Step) {
  if @refused.has(deal) { return @tell(deal, :skipped(step)) }
  if @is_halted(deal) { return @tell(deal, :skipped_while_halted(step)) }
  edit state = @open.get(deal) else fail Misuse.not_open(deal)
  if state.steps.last()?.step == :commit { fail Misuse.after_commit(deal) }

  @last_number += 1
  pending = Pending { number: @last_number, step }
  state.steps.push_back(pending)
  if not @waits.has(deal) {
    @schedule(deal)
  } else if @is_kept(deal) {
    @save(deal, :queued(pending))
  }
}

fn Engine.keep(edit self, deal: Text) {
  if @refused.has(deal) { return @tell(deal, :skipped_keep) }
  if not @open.has(deal) { fail Misuse.not_open(deal) }

  @tell(deal, :kept)
  if @is_kept(deal) { return }
  @open[deal].standing = :kept
  @save(deal, :kept(@kept_deal(deal)))
}

fn Engine.kept_deal(self, deal: Text) -> KeptDeal {
  var kept = KeptDeal { accepted: @register.changes_of(deal), pending: @open[deal].steps }
  if @waits.awaited_deals(deal) is some(awaited) { kept.status = :waiting(awaited) }
  kept
}

fn Engine.resume(edit self, deal: Text) {
  if not @is_halted(deal) { fail Misuse.not_halted(deal) }

  @open[deal].standing = :kept
  @tell(deal, :resumed)
  @save(deal, :resumed)
}

// An abort doesn't queue behind a waiting step, since it's the way to give up waiting.
fn Engine.abort(edit self, deal: Text) {
  claim @register.same_signed(old @register)
  claim if (old @open).has(deal) and not (old @refused).has(deal) {
    succeeds and @has_closed(old self, deal)
  }

  if @refused.has(deal) { return }
  if not @open.has(deal) { fail Misuse.not_open(deal) }

  @tell(deal, :aborted)
  if @is_kept(deal) { @save(deal, :aborted) }
  @drop(deal)
}

// A signing may have ended a saved wait without that being saved, if a kill came right after it or
// an older build made it. So every wait is reviewed.
fn Engine.start_run(edit self) {
  @schedule_all()
  @review_waits(@waits.waiters_where(_ => true))
}

// The deals that aren't kept end together. The script may have been cut short, so none of them gets
// another's rights.
fn Engine.end_run(edit self) {
  claim @events.size >= (old @events).size
  claim every deal: Text {
    if (old @open).has(deal) and not (old self).is_kept(deal) {
      @events.has(:deal(deal, :unfinished))
    }
  }

  claim every at in (old @events).size..@events.size {
    @events[at] is :deal(deal, :unfinished)
      and (old @open).has(deal)
      and not (old self).is_kept(deal)
  }

  dropped = @drop_unkept().keys().sorted()
  @events.append(dropped.map(deal => :deal(deal, :unfinished)))
  prove every at, deal in dropped { @events[(old @events).size + at] == :deal(deal, :unfinished) }
  @schedule_all()
}

// Returns the deals that it dropped.
fn Engine.drop_unkept(edit self) -> Set<Text> {
  claim @register.same_signed(old @register) and @preserves_holds(old self)
  claim identical(@events, old @events)
  claim every deal: Text {
    result.has(deal) == ((old @open).has(deal) and not (old self).is_kept(deal))
      and @open.get(deal) == if result.has(deal) { none } else { (old @open).get(deal) }
  }

  dropped = Set.of(@open.keys().filter(deal => not @is_kept(deal)))
  prove every deal: Text {
    dropped.has(deal) == (@open.has(deal) and not @is_kept(deal))
  }

  @register.drop_all(dropped)
  @waits.finish_all(dropped)
  @open.retain((deal, _) => not dropped.has(deal))
  dropped
}

fn Engine.schedule(edit self, deal: Text) {
  if @open[deal].steps.first() is some(next) { _ = @ready.put(next.number, deal) }
}

// Schedules every deal that isn't waiting.
fn Engine.schedule_all(edit self) {
  for deal in @open.keys() {
    if not @waits.has(deal) { @schedule(deal) }
  }
}

fn Engine.run_next_step(edit self, deal: Text) {
  claim @has_told(old self, deal) and @preserves_holds(old self)
  claim not (old self).is_halted(deal) and @leaves_others(old self, deal)
  claim identical(@trees, old @trees) and @preserves_kept_deals(old self)
  claim if (old self).is_kept(deal) {
    @events.get(old @events.size) is some(:deal(_, news)) and @has_saved(deal, news)
  }

  claim every other, _ in @open { (old @open).has(other) }
  claim (old @open).get(deal)?.steps.first() is some(first)
    and @events.get(old @events.size) is some(:deal(_, news))
    and @has_answered(old self, deal, first, news)

  // A license is out of reach of every step that other deals gave before it was granted.
  claim if @events.get(old @events.size) is some(:deal(_, :accepted(:grant(license)))) {
    every other, state in @open {
      every pending in state.steps {
        if other != deal and changes_license(pending.step, license.name) {
          @is_outdated(other, pending)
        }
      }
    }
  }

  next = @open[deal].steps.pop_front() else panic("a deal is ready only if it has a step")
  :change(change) = next.step else return @sign(deal)
  if @is_outdated(deal, next) { return @refuse(deal, :refused(change, :no_such_license)) }

  number = @last_number + 1
  match @propose(deal, change, number) {
    :accepted => @accept(deal, Accepted { number, change })
    :waits(obstacles) => @wait(deal, next, change, obstacles)
    :refused(refusal) => @refuse(deal, :refused(change, refusal))
  }
}

// True if the step would change a license that another deal granted after the step was given. A
// deal that holds a license has either granted it, or passed this test with an earlier step.
fn Engine.is_outdated(self, deal: Text, pending: Pending) -> Bool {
  pending.step is :change(change)
    and change is not :grant(_)
    and @grant_numbers.get(change.license_name()) is some(granted)
    and granted > pending.number
    and @register.holder(change.license_name()) != deal
}

// Returns the register's outcome, with each of its clashes moved down to a single place and use.
fn Engine.propose(edit self, deal: Text, change: Change, number: Int) -> Outcome {
  proved require @open.has(deal)
  claim is_due(result, old @register, deal, change)
  claim is_recorded(@register, old @register, deal, change, number, result is :accepted)
  claim @register.same_signed(old @register)
  claim identical(self, Engine { ..old self, register: @register })
  claim if result is :refused(:clash(clash)) { is_real_for(clash, change) }
  claim if result is :waits(obstacles) {
    obstacles.size > 0 and every obstacle in obstacles {
      @open.has(obstacle.deal) and is_real_for(obstacle.clash, change)
    }
  }

  outcome = @register.propose(deal, change, number)
  if outcome is :accepted { return outcome }
  license = @register.wanted_by(deal, change) else return outcome
  prove wanted(old @register, deal, change) == license
  concrete = with_concrete_clashes(outcome, license, @register, @trees)
  prove if is_due_to_rights(outcome, old @register, deal, license) {
    is_due_to_rights(concrete, old @register, deal, license)
  }

  prove concrete == outcome or is_due_to_rights(outcome, old @register, deal, license)
  concrete
}

fn Engine.accept(edit self, deal: Text, take accepted: Accepted) {
  @note_acceptance(accepted)
  @tell(deal, :accepted(accepted.change))
  if @is_kept(deal) { @save(deal, :accepted(accepted)) }
  @schedule(deal)
}

fn Engine.note_acceptance(edit self, accepted: Accepted) {
  @last_number = max(@last_number, accepted.number)
  if accepted.change is :grant(license) { @grant_numbers[license.name] = accepted.number }
}

// Puts the step back at the front of its deal's queue, or refuses it if waiting would deadlock.
fn Engine.wait(
  edit self,
  deal: Text,
  take pending: Pending,
  change: Change,
  obstacles: List<Obstacle>,
) {
  proved require @open.has(deal) and not @is_halted(deal) and pending.number <= @last_number
  proved require obstacles.size > 0 and every obstacle in obstacles {
    @open.has(obstacle.deal) and is_real_for(obstacle.clash, change)
  }

  awaited = obstacles.map(obstacle => obstacle.deal)
  @waits.add(deal, awaited) catch deadlock {
    cause = obstacles.first_where(obstacle => obstacle.deal == deadlock.deal)
      else panic("a deadlock names one of the awaited deals")
    return @refuse(deal, :would_deadlock(change, cause))
  }

  @tell(deal, :waits(change, obstacles))
  if @is_kept(deal) { @save(deal, :waits(pending, awaited)) }
  @open[deal].steps.push_front(pending)
}

fn Engine.sign(edit self, deal: Text) {
  claim @has_told(old self, deal) and @has_closed(old self, deal)
  claim @events.get(old @events.size) is some(:deal(_, :signed(changes)))
    and changes == (old @register).accepted_by(deal)
  claim @register.has_signed(old @register, deal)
  claim @leaves_others(old self, deal)

  @signed_deals.add(deal)
  changes = @register.sign(deal)
  affected = @waiters_affected_by(changes)
  @tell(deal, :signed(changes))
  @close(deal)
  @review_waits(affected)
}

// One refusal ends the whole deal, or its commit would sign half of a bargain. A kept deal has too
// much to lose, so it's halted instead.
fn Engine.refuse(edit self, deal: Text, take why: News) {
  proved require names_real_rights(why)
  claim @has_told(old self, deal) and @has_stopped(old self, deal)
  claim @events.get(old @events.size) == :deal(deal, old why)
  claim if (old self).is_kept(deal) {
    @events.last() is some(:update(name, :halted(_))) and name == deal
  }

  claim @leaves_others(old self, deal)
  claim @register.same_signed(old @register)

  @tell(deal, why)
  if @is_kept(deal) { return @halt(deal, news_lines(deal, why, @trees)) }
  @refused.add(deal)
  @drop(deal)
}

// The refusal is saved in words, since those for a place or a use change as its tree grows.
fn Engine.halt(edit self, deal: Text, refusal: Text) {
  @open[deal].standing = :halted
  left = replace(edit @open[deal].steps, Deque())
  for pending in left { @tell(deal, :skipped(pending.step)) }
  @save(deal, :halted(refusal))
}

fn Engine.drop(edit self, deal: Text) {
  @register.drop(deal)
  @close(deal)
}

fn Engine.close(edit self, deal: Text) {
  proved require every name: Text { @register.hold(name)?.deal != deal }

  woken = @waits.finish(deal)
  left = @open.swap_remove(deal) else panic("only an open deal finishes")
  for pending in left.steps { @tell(deal, :skipped(pending.step)) }
  for waiter in woken { @schedule(waiter) }
}

fn Engine.tell(edit self, deal: Text, take news: News) {
  proved require names_real_rights(news)

  @events.push(:deal(deal, news))
}

// Has the store save what has become of a kept deal.
fn Engine.save(edit self, deal: Text, take update: Update) { @events.push(:update(deal, update)) }
