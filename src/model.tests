// A referee that checks each of the engine's decisions against the spec. It treats a license as a
// plain set of points in a small world, and shares no logic with the engine.
import random
import system { FakeDisk, FakeLog }
import ./command { Command, Step }
import ./engine { Engine }
import ./license { Clash, License }
import ./news { Event, News }
import ./outcome { Obstacle }
import ./register { Change }
import ./scope { Block, Day, Narrowing, Node, Scope }
import ./store { Store, read_kept_deals }
import ./trees { Branches, Kind }

// The whole world, with each parent before its children. The trees start with just the first node
// of each list, and grow as the deals go on. A license also has the points that aren't declared
// yet.
const places: List<Node> = [
  ["europe"],
  ["japan"],
  ["europe", "france"],
  ["europe", "spain"],
  ["europe", "france", "paris"],
]

const uses: List<Node> = [["print"], ["web"], ["print", "books"]]
const day_count = 4

data Point { place: Node, use: Node, day: Int }

// Names are unique in a tree, so a node is in a branch if its path has that branch's name.
fn is_in(node: Node, tops: [Node]) -> Bool {
  tops.any(top => top.is_empty() or node.has(top[top.size - 1]))
}

fn points_in(block: Block) -> Set<Point> {
  var points = Set<Point>()
  for place in places.filter(place => is_in(place, block.places)) {
    for use in uses.filter(use => is_in(use, block.uses)) {
      for day in Int(block.first_day)..=block.last_day { points.add(Point { place, use, day }) }
    }
  }

  points
}

fn without(take points: Set<Point>, holes: [Block]) -> Set<Point> {
  for hole in holes { points = points.difference(points_in(hole)) }
  points
}

// An ended license has no points. `bounds` are its branches and days, before any exceptions.
data Rights {
  picture: Text,
  is_exclusive: Bool,
  bounds: Block,
  holes: List<Block>,
  points: Set<Point>,
}

fn rights_of(license: License) -> Rights {
  bounds = license.scope.granted
  holes = license.scope.exceptions
  points = without(points_in(bounds), holes)
  Rights { picture: license.picture, is_exclusive: license.is_exclusive, bounds, holes, points }
}

fn extended(rights: Rights, last_day: Day) -> Rights {
  bounds = Block { ..rights.bounds, last_day }
  Rights { ..rights, bounds, points: without(points_in(bounds), rights.holes) }
}

fn overlap(a: Rights, b: Rights) -> Set<Point> {
  matters = a.picture == b.picture and (a.is_exclusive or b.is_exclusive)
  if matters { a.points.intersection(b.points) } else { Set() }
}

// What one unfinished deal has done to a license. `widest` has every point that it's had so far.
data Hold { deal: Text, widest: Rights, now: Rights }

type Expected = accept(Rights) | wait(Set<Text>) | refuse

// `number` is the step's place in the script. `could_mean` are the licenses that there were then.
data Queued { number: Int, step: Step, could_mean: Set<Int> }

type Referee {
  signed: Map<Text, Rights> = Map(),
  holds: Map<Text, Hold> = Map(),
  steps: Map<Text, List<Queued>> = Map(),  // Those that each open deal has yet to run.
  step_count: Int = 0,
  grants: List<(Text, Text)> = [],   // The deal and the license's name, for each that was accepted.
  to_skip: List<(Text, Step)> = [],  // The steps that finished deals have yet to report as skipped.
  signed_deals: List<Text> = [],
  refused_deals: Set<Text> = Set(),
  finished_deals: List<Text> = [],
  waiting: Map<Text, Set<Text>> = Map(),
  has_keeps: Bool = false,  // Whether the random scripts keep any deals.
  kept: Set<Text> = Set(),
  halted: Set<Text> = Set(),
  accepted: Map<Text, List<Change>> = Map(),
  last_waits: Map<Text, Set<Text>> = Map(),  // As reported, until the step is answered again.
  due: List<Event> = [],                     // The news that the command has to give first.
  declared: List<Node> = [],
  commands: List<Command> = [],
  events: List<Event> = [],
}

fn Referee.is_leaf(self, node: Node) -> Bool {
  @declared.has(node) and not @declared.any(other => other != node and is_in(other, [node]))
}

// Tells apart the licenses that have had this name, by their places in `grants`.
fn Referee.identity(self, name: Text) -> Int? {
  if not @signed.has(name) and not @holds.has(name) { return none }
  @grants.find_last_where(((_, granted)) => granted == name)
}

// True if the license that now has this name isn't one that the deal's next step could have meant.
fn Referee.is_strangers(self, deal: Text, name: Text) -> Bool {
  license = @identity(name) else return false
  @grants[license].0 != deal and not @steps[deal][0].could_mean.has(license)
}

// The change is the deal's next step.
fn Referee.expected(self, deal: Text, change: Change) -> Expected {
  name: Text = change.license_name()
  if change is not :grant(_) and @is_strangers(deal, name) { return :refuse }
  hold = @holds.get(name)
  current = hold?.now else @signed.get(name)
  exists = current is some(rights) and not rights.points.is_empty()
  other_holder = if hold is some(held) and held.deal != deal { Set.of([held.deal]) } else { Set() }
  if change is :grant(license) {
    if rights_of(license).points.is_empty() or (exists and @signed.has(name)) { return :refuse }
    if not other_holder.is_empty() { return :wait(other_holder) }
    return if current is none { @expected_of(deal, name, rights_of(license)) } else { :refuse }
  }

  if not other_holder.is_empty() { return :wait(other_holder) }
  rights = current else return :refuse
  if not exists { return :refuse }
  if change is :extend(_, last_day) {
    if last_day <= rights.bounds.last_day { return :refuse }
    return @expected_of(deal, name, extended(rights, last_day))
  }

  :narrow(_, by) = change else return :accept(Rights { ..rights, points: Set() })
  bounds = Block {
    places: by.places else rights.bounds.places,
    uses: by.uses else rights.bounds.uses,
    first_day: by.first_day else rights.bounds.first_day,
    last_day: by.last_day else rights.bounds.last_day,
  }

  points = without(rights.points.intersection(points_in(bounds)), by.exceptions)
  if points.is_empty() or not points_in(rights.bounds).has_all(points_in(bounds)) { return :refuse }
  :accept(Rights { ..rights, bounds, holes: rights.holes + by.exceptions, points })
}

// Returns the points that are both wanted and the rival's, whichever of the other deals are signed.
fn Referee.sure_overlap(self, deal: Text, wanted: Rights, rival: Text) -> Set<Point> {
  if_dropped = if @signed.get(rival) is some(rights) { overlap(wanted, rights) } else { Set() }
  hold = @holds.get(rival) else return if_dropped
  if_signed = overlap(wanted, hold.now)
  if hold.deal == deal { if_signed } else { if_signed.intersection(if_dropped) }
}

// The answer to a deal that wants the named license to have these rights.
fn Referee.expected_of(self, deal: Text, name: Text, wanted: Rights) -> Expected {
  for rival in @signed.keys() + @holds.keys() {
    if rival != name and not @sure_overlap(deal, wanted, rival).is_empty() { return :refuse }
  }

  var awaited = Set<Text>()
  for _, hold in @holds {
    if hold.deal != deal and not overlap(wanted, hold.widest).is_empty() { awaited.add(hold.deal) }
  }

  if awaited.is_empty() { :accept(wanted) } else { :wait(awaited) }
}

fn Referee.waits_on(self, waiter: Text, deal: Text) -> Bool {
  awaited = @waiting.get(waiter) else return false
  awaited.any(other => other == deal or @waits_on(other, deal))
}

fn Referee.waiting_change(self, waiter: Text) -> Change {
  :change(change) = @steps[waiter][0].step else panic("a commit never waits")
  change
}

// Returns the rights that a waiting step asks for. A change to its license that another deal hasn't
// signed may never happen, and so doesn't count.
fn Referee.asked_for(self, waiter: Text) -> Rights? {
  match @waiting_change(waiter) {
    :grant(license) => rights_of(license)
    :extend(name, last_day) => {
      is_own = @holds.get(name)?.deal == waiter
      extended(if is_own { @holds[name].now } else { try @signed.get(name) }, last_day)
    }
    :narrow(_, _) | :end(_) => none
  }
}

fn Referee.is_in_the_way(self, other: Text, waiter: Text) -> Bool {
  if @holds.get(@waiting_change(waiter).license_name())?.deal == other { return true }
  wanted = @asked_for(waiter) else return false
  @holds.any((_, hold) => hold.deal == other and not overlap(wanted, hold.widest).is_empty())
}

// True if the named license, which has just been signed, has what the waiting step asks for.
fn Referee.has_taken(self, name: Text, waiter: Text) -> Bool {
  change = @waiting_change(waiter)
  holder = @holds.get(change.license_name())?.deal
  if @waiting[waiter].all(other => other == holder) { return false }
  rights = @signed.get(name) else return false
  wanted = @asked_for(waiter) else return false
  if name != change.license_name() { return not overlap(wanted, rights).is_empty() }
  change is :grant(_) or wanted.bounds.last_day <= rights.bounds.last_day
}

// Returns the waiting deals whose steps would be refused if they were given now.
fn Referee.doomed(self) -> List<Text> {
  @waiting.keys().filter(waiter => @expected(waiter, @waiting_change(waiter)) == :refuse)
}

// Ends the waits that a signing has affected, so that their steps have to be tried in their turns.
fn Referee.wake_after_signing(edit self, changes: [Change]) {
  woken = @waiting.keys().filter(waiter => {
    not @waiting[waiter].all(other => @is_in_the_way(other, waiter))
      or changes.any(change => @has_taken(change.license_name(), waiter))
  })

  for waiter in woken { @waiting.swap_remove(waiter) }
}

// A wait may be over any right that the rival holds, but a refusal only over one that's sure.
fn Referee.check_clash(self, deal: Text, change: Change, clash: Clash, is_refusal: Bool) {
  wanted = match change {
    :grant(license) => rights_of(license)
    :extend(name, last_day) => extended(@holds.get(name)?.now else @signed[name], last_day)
    else => panic("giving up rights never clashes")
  }

  rival = clash.rival.name
  expect rival != change.license_name()
  shared = if is_refusal {
    @sure_overlap(deal, wanted, rival)
  } else {
    overlap(wanted, @holds[rival].widest)
  }

  named = Point { place: clash.right.place, use: clash.right.use, day: clash.right.day }
  expect shared.has(named) and @declared.has(named.place) and @declared.has(named.use)
  if shared.any(point => @is_leaf(point.place) and @is_leaf(point.use)) {
    expect @is_leaf(named.place) and @is_leaf(named.use)
  }
}

// An obstacle names a clash, unless both deals are after the same license.
fn Referee.check_obstacle(self, deal: Text, change: Change, obstacle: Obstacle) {
  contested: Text = obstacle.clash?.rival.name else change.license_name()
  expect @holds[contested].deal == obstacle.deal
  if obstacle.clash is some(clash) { @check_clash(deal, change, clash, is_refusal: false) }
}

// Checks that this is the step to run now: the earliest of all that aren't behind a wait.
fn Referee.check_turn(self, deal: Text, step: Step) {
  next = @steps[deal][0]
  expect next.step == step and not @waiting.has(deal)
  for other, queue in @steps {
    if queue.first() is some(first) and not @waiting.has(other) {
      expect first.number >= next.number
    }
  }
}

fn Referee.check(edit self, deal: Text, news: News) {
  match news {
    :accepted(change) => {
      @check_turn(deal, :change(change))
      :accept(now) = @expected(deal, change) else panic("wrongly accepted")
      @steps[deal].remove(0)
      name: Text = change.license_name()
      if change is :grant(_) { @grants.push((deal, name)) }
      had = @holds.get(name)?.widest else @signed.get(name) else now
      widest = Rights { ..had, points: had.points.union(now.points) }
      @holds[name] = Hold { deal, widest, now }
      @accepted[deal].push(change)
      @last_waits.swap_remove(deal)
    }
    :waits(change, obstacles) => {
      @check_turn(deal, :change(change))
      awaited = Set.of(obstacles.map(obstacle => obstacle.deal))
      expect @expected(deal, change) == :wait(awaited)
      expect not awaited.any(other => @waits_on(other, deal))
      for obstacle in obstacles { @check_obstacle(deal, change, obstacle) }
      @waiting[deal] = awaited
      @last_waits[deal] = awaited
    }
    :would_deadlock(change, obstacle) => {
      @check_turn(deal, :change(change))
      expect @expected(deal, change) is :wait(awaited) and awaited.has(obstacle.deal)
      expect @waits_on(obstacle.deal, deal)
      @check_obstacle(deal, change, obstacle)
      @refuse(deal)
    }
    :refused(change, refusal) => {
      @check_turn(deal, :change(change))
      expect @expected(deal, change) == :refuse
      if change is not :grant(_) and @is_strangers(deal, change.license_name()) {
        expect refusal == :no_such_license
      }

      if refusal is :clash(clash) { @check_clash(deal, change, clash, is_refusal: true) }
      if refusal is :already_runs_through(day) {
        name: Text = change.license_name()
        expect day == (@holds.get(name)?.now else @signed[name]).bounds.last_day
      }

      @refuse(deal)
    }
    :signed(numbered) => {
      @check_turn(deal, :commit)
      changes = numbered.map(accepted => accepted.change)
      expect changes == @accepted[deal] and not @halted.has(deal)
      @steps[deal].remove(0)
      @signed_deals.push(deal)
      doomed_before = @doomed()
      for name, hold in @holds {
        if hold.deal == deal { @signed[name] = hold.now }
      }

      @signed.retain((_, rights) => not rights.points.is_empty())
      @finish(deal)
      @wake_after_signing(changes)
      expect @doomed().all(waiter => doomed_before.has(waiter))
    }
    :skipped(step) => expect @to_skip.remove(0) == (deal, step)
    :already_signed => expect @signed_deals.has(deal) and @refused_deals.has(deal)
    :aborted => @finish(deal)
    :unfinished | :kept | :skipped_keep | :skipped_while_halted(_) | :resumed =>
      panic("no command called for this")
  }
}

fn Referee.refuse(edit self, deal: Text) {
  @steps[deal].remove(0)
  if @kept.has(deal) {
    @halted.add(deal)
    @skip_rest(deal)
  } else {
    @refused_deals.add(deal)
    @finish(deal)
  }
}

fn Referee.skip_rest(edit self, deal: Text) {
  for left in @steps[deal] { @to_skip.push((deal, left.step)) }
  @steps[deal] = []
  @last_waits.swap_remove(deal)
}

// Drops the deals that aren't kept, without a word about their steps, and returns them.
fn Referee.drop_unkept(edit self) -> List<Text> {
  dropped = @steps.keys().filter(deal => not @kept.has(deal))
  for deal in dropped {
    @steps[deal] = []
    @finish(deal)
  }

  dropped
}

fn Referee.finish(edit self, deal: Text) {
  @skip_rest(deal)
  @steps.swap_remove(deal)
  @kept.swap_remove(deal)
  @halted.swap_remove(deal)
  @finished_deals.push(deal)
  @holds.retain((_, hold) => hold.deal != deal)
  @waiting.retain((waiter, awaited) => waiter != deal and not awaited.has(deal))
}

// Notes what a command asks for, before the engine has answered.
fn Referee.hear(edit self, command: Command) {
  match command {
    :begin(deal) if @signed_deals.has(deal) => _ = @refused_deals.add(deal)
    :begin(deal) => {
      @refused_deals.swap_remove(deal)
      @steps[deal] = []
      @accepted[deal] = []
    }
    :step(deal, step) if @halted.has(deal) => @due.push(:deal(deal, :skipped_while_halted(step)))
    :step(deal, step) if @refused_deals.has(deal) => @to_skip.push((deal, step))
    :step(deal, step) => {
      @step_count += 1
      could_mean = Set.of((@signed.keys() + @holds.keys()).filter_map(name => @identity(name)))
      @steps[deal].push(Queued { number: @step_count, step, could_mean })
    }
    :keep(deal) if @refused_deals.has(deal) => @due.push(:deal(deal, :skipped_keep))
    :keep(deal) => {
      @kept.add(deal)
      @due.push(:deal(deal, :kept))
    }
    :resume(deal) => {
      @halted.swap_remove(deal)
      @due.push(:deal(deal, :resumed))
    }
    :end_run => for deal in @drop_unkept().sorted() { @due.push(:deal(deal, :unfinished)) }
    :abort(_) | :branch(_) | :start_run => {}
  }
}

fn Referee.is_committing(self, deal: Text) -> Bool {
  @steps[deal].any(queued => queued.step == :commit)
}

// Gives the store a command, and checks all that follows from it.
fn Referee.play(edit self, edit store: Store, command: Command) {
  @commands.push(command)
  @hear(command)
  for event in store.execute(command) {
    if event is :deal(deal, news) {
      if @due.is_empty() { @check(deal, news) } else { expect @due.remove(0) == event }
    }

    @events.push(event)
  }

  if command is :abort(deal) { expect not @steps.has(deal) }
  @check_state(store.engine)
}

fn Referee.check_state(self, engine: Engine) {
  expect @due == [] and @to_skip == [] and engine.open_deals() == @steps.keys().sorted()
  expect engine.signed_deals.keys() == @signed_deals
  expect @steps.all((deal, left) => left.is_empty() or @waiting.has(deal))
  expect @steps.all((deal, _) => engine.is_waiting(deal) == @waiting.has(deal))
  for waiter, _ in @waiting {
    expect @expected(waiter, @waiting_change(waiter)) is not :accept(_)
  }

  // Only a deal that takes back what it was giving up leaves a step waiting that would be refused.
  for waiter in @doomed() {
    expect @waiting[waiter].any(other => @accepted[other].any(step => step is :extend(_, _)))
  }

  expect Map.of(engine.register.licenses(), license => (license.name, rights_of(license)))
    == @signed
  for name, a in @signed {
    expect @signed.all((other, b) => other == name or overlap(a, b).is_empty())
  }
}

// Checks the kept deals that a listing would find.
fn Referee.check_saved(self) {
  saved = read_kept_deals("s")
  expect Set.of(saved.keys()) == @kept
  for deal, kept in saved {
    expect kept.accepted.map(accepted => accepted.change) == @accepted[deal]
    expect kept.pending.map(pending => pending.step) == @steps[deal].map(queued => queued.step)
    expect (kept.status is :halted(_)) == @halted.has(deal)
    expect @last_waits.get(deal)
      == if kept.status is :waiting(awaited) { Set.of(awaited) } else { none }
  }
}

fn pick(edit rng: random.Rng, nodes: [Node]) -> List<Node> {
  List.filled_by(1 + rng.below(2), _ => nodes[rng.below(nodes.size)])
}

// Declares the first of these nodes that isn't declared yet, or else the last one again.
fn Referee.grow(edit self, kind: Kind, nodes: [Node]) -> Command {
  node = nodes.first_where(node => not @declared.has(node)) else nodes[nodes.size - 1]
  @declared.push_unique(node)
  :branch(Branches { kind, names: [node[node.size - 1]], parent: node.get(node.size - 2) })
}

fn some_block(edit rng: random.Rng, declared: [Node]) -> Block {
  (a, b) = (Day(rng.below(day_count)), Day(rng.below(day_count)))
  Block {
    places: pick(edit rng, places.filter(place => declared.has(place))),
    uses: pick(edit rng, uses.filter(use => declared.has(use))),
    first_day: min(a, b),
    last_day: max(a, b),
  }
}

// `taken` are the names of the licenses that exist, so that most changes to one find it.
fn some_change(edit rng: random.Rng, taken: [Text], declared: [Node]) -> Change {
  block = some_block(edit rng, declared)
  exceptions = List.filled_by(rng.below(3), _ => some_block(edit rng, declared))
  fresh = "l{rng.below(40)}"
  name = rng.choice(taken) else fresh
  match rng.below(15) {
    0 | 1 => :end(name)
    2 => :narrow(name, Narrowing { exceptions })
    3 => :narrow(name, Narrowing { places: block.places, last_day: block.last_day })
    4 => :narrow(name, Narrowing { uses: block.uses, first_day: block.first_day })
    5 | 6 | 7 => :extend(name, block.last_day)
    else => :grant(License {
      name: fresh,
      picture: if rng.below(4) == 0 { "owl" } else { "fox" },
      licensee: "Acme",
      is_exclusive: rng.below(4) > 0,
      scope: Scope { granted: block, exceptions },
    })
  }
}

// Begins a deal, often under a finished one's name, or else goes on with one that was refused.
fn Referee.some_opening(self, edit rng: random.Rng) -> Command {
  fresh = "deal{@finished_deals.size + @steps.size}"
  earlier = rng.choice(@finished_deals.filter(deal => not @steps.has(deal))) else fresh
  match rng.below(6) {
    0 if @refused_deals.has(earlier) => :step(earlier, :commit)
    1 if @has_keeps and @refused_deals.has(earlier) => :keep(earlier)
    1 | 2 | 3 => :begin(earlier)
    else => :begin(fresh)
  }
}

// Plays up to four deals at a time.
fn Referee.play_turns(edit self, edit store: Store, edit rng: random.Rng, turns: Int) {
  for _ in 0..turns {
    if rng.below(6) == 0 {
      added = if rng.below(3) == 0 { @grow(:use, uses) } else { @grow(:territory, places) }
      @play(edit store, added)
    }

    deals = @steps.keys()
    deal = deals.get(rng.below(4)) else {
      @play(edit store, @some_opening(edit rng))
      continue
    }

    // A deal often goes back to a license that it has changed.
    own = @holds.keys().filter(name => @holds[name].deal == deal)
    taken = @signed.keys() + @holds.keys() + own
    command: Command = match rng.below(12) {
      0 => :abort(deal)
      _ if @halted.has(deal) and rng.below(3) > 0 => :resume(deal)
      _ if @has_keeps and rng.below(if @kept.has(deal) { 20 } else { 2 }) == 0 => :keep(deal)
      _ if @is_committing(deal) => continue
      1 | 2 => :step(deal, :commit)
      else => :step(deal, :change(some_change(edit rng, taken, @declared)))
    }

    @play(edit store, command)
  }
}

// Opens the store. Whatever wasn't signed or kept in the last run should have left no trace.
fn Referee.open_store(edit self) -> Store {
  _ = @drop_unkept()
  @refused_deals = Set()
  var store = Store.open("s")
  @check_saved()
  @play(edit store, :start_run)
  @play(edit store, @grow(:territory, places))
  @play(edit store, @grow(:use, uses))
  store
}

// Plays random deals on a new store under the referee's eye, in one run for each number of turns.
// The last run commits all that are open, or aborts those that are halted. The others stop in the
// middle of their deals, or lose their power. Returns the last run's engine, and all the events.
pub fn play_random_deals(
  seed: u64,
  turns_by_run: [Int],
  has_keeps: Bool = false,
) -> (Engine, List<Event>) {
  var rng = random.new(seed), referee = Referee { has_keeps }
  with Fs, Disk, FileInfo, FileControl = FakeDisk.new(), Log = FakeLog.new() {
    for turns in turns_by_run[..turns_by_run.size - 1] {
      referee.play_unfinished_run(edit rng, turns)
      if rng.below(2) == 0 { Disk.restart(rng.below(9)) }
    }

    var store = referee.open_store()
    referee.play_turns(edit store, edit rng, turns_by_run[turns_by_run.size - 1])
    for deal in referee.steps.keys() {
      if referee.steps.has(deal) and not referee.is_committing(deal) {
        referee.play(edit store, :step(deal, :commit))
      }
    }

    while referee.halted.keys().first() is some(deal) { referee.play(edit store, :abort(deal)) }

    expect store.engine.open_deals() == []
    (store.engine, referee.events)
  }
}

// Returns the commands of one run, in which most deals are kept sooner or later.
pub fn random_script(seed: u64, turns: Int) -> List<Command> {
  var rng = random.new(seed), referee = Referee { has_keeps: true }
  with Fs, Disk, FileInfo, FileControl = FakeDisk.new(), Log = FakeLog.new() {
    referee.play_unfinished_run(edit rng, turns)
  }

  referee.commands
}

fn Referee.play_unfinished_run(edit self, edit rng: random.Rng, turns: Int) {
  var store = @open_store()
  @play_turns(edit store, edit rng, turns)
  if @has_keeps and rng.below(2) == 0 { @play(edit store, :end_run) }
}

// Random deals seldom change one license several times. Here a kept deal narrows and extends the
// license `a` again and again, while rivals try for its rights, and each round is a new run.
pub fn play_random_renewal(seed: u64) {
  var rng = random.new(seed), referee = Referee {}
  with Fs, Disk, FileInfo, FileControl = FakeDisk.new(), Log = FakeLog.new() {
    for round in 0..8 { referee.play_renewal_round(edit rng, round) }
    var store = referee.open_store()
    referee.play(edit store, if rng.below(2) == 0 { :step("ann", :commit) } else { :abort("ann") })
  }
}

fn Referee.play_renewal_round(edit self, edit rng: random.Rng, round: Int) {
  var store = @open_store()
  if round == 0 {
    whole = Block { places: places[..2], uses: uses[..2], first_day: 0, last_day: 1 }
    while @declared.size < places.size + uses.size {
      @play(edit store, @grow(:territory, places))
      @play(edit store, @grow(:use, uses))
    }

    @play_deal(edit store, "first", exclusive_grant("a", whole), is_signed: true)
    @play(edit store, :begin("ann"))
    @play(edit store, :keep("ann"))
  }

  block = some_block(edit rng, @declared)
  change: Change = match rng.below(6) {
    0 => :narrow("a", Narrowing { exceptions: [block] })
    1 => :narrow("a", Narrowing { places: block.places })
    2 => :narrow("a", Narrowing { last_day: block.first_day })
    else => :extend("a", block.last_day)
  }

  @play(edit store, :step("ann", :change(change)))
  if @halted.has("ann") { @play(edit store, :resume("ann")) }
  for number in 0..6 {
    rival = "rival{round}.{number}"
    grant = exclusive_grant(rival, some_block(edit rng, @declared))
    @play_deal(edit store, rival, grant, is_signed: rng.below(8) == 0)
  }
}

fn exclusive_grant(name: Text, granted: Block) -> Change {
  scope = Scope { granted }
  :grant(License { name, picture: "fox", licensee: "Acme", is_exclusive: true, scope })
}

// Plays a deal of one change, which is aborted unless it's signed at once.
fn Referee.play_deal(edit self, edit store: Store, deal: Text, change: Change, is_signed: Bool) {
  @play(edit store, :begin(deal))
  @play(edit store, :step(deal, :change(change)))
  if is_signed { @play(edit store, :step(deal, :commit)) }
  if @steps.has(deal) { @play(edit store, :abort(deal)) }
}

// Random deals seldom sign anything that a waiting step depends on. Here long negotiations, most of
// them kept, wait for each other while quick deals are signed around them, and all of them share a
// few names. Returns the commands of the one run, and their events.
pub fn play_random_waits(seed: u64) -> (List<Command>, List<Event>) {
  var rng = random.new(seed), referee = Referee {}
  with Fs, Disk, FileInfo, FileControl = FakeDisk.new(), Log = FakeLog.new() {
    var store = referee.open_store()
    for _ in 0..2 { referee.play(edit store, referee.grow(:territory, places)) }
    keeps_all = rng.below(2) == 0
    for turn in 0..100 {
      referee.play_crowded_turn(edit store, edit rng, "deal{turn}", keeps_all)
    }
  }

  (referee.commands, referee.events)
}

fn Referee.play_crowded_turn(
  edit self,
  edit store: Store,
  edit rng: random.Rng,
  fresh: Text,
  keeps_all: Bool,
) {
  change = @some_crowded_change(edit rng)
  deal = @steps.keys().get(rng.below(10)) else {
    @play(edit store, :begin(fresh))
    if keeps_all or rng.below(3) > 0 { @play(edit store, :keep(fresh)) }
    @play(edit store, :step(fresh, :change(change)))

    // Grants of later days tend to stay open, so that extensions wait for them.
    lingers = @waiting.has(fresh) or (change is :grant(license) and license.last_day() > 0)
    if @halted.has(fresh) {
      @play(edit store, :abort(fresh))
    } else if (rng.below(4) == 0) == lingers {
      @play(edit store, :step(fresh, :commit))
    }

    return
  }

  command: Command = match rng.below(10) {
    0 => :abort(deal)
    _ if @halted.has(deal) => :resume(deal)
    _ if @is_committing(deal) => return
    1 => :step(deal, :commit)
    else => :step(deal, :change(change))
  }

  @play(edit store, command)
}

// A change often names a license that a step is waiting over. Some grants are wide but early,
// and others are small, so that an extension can wait for several deals.
fn Referee.some_crowded_change(self, edit rng: random.Rng) -> Change {
  names = List.filled_by(8, number => "l{number}")
  awaited = @waiting.keys().map(waiter => Text(@waiting_change(waiter).license_name()))
  any_name = names[rng.below(names.size)]
  name = rng.choice(@signed.keys() + awaited + [any_name]) else any_name
  block = some_block(edit rng, @declared)
  match rng.below(10) {
    0 => :end(name)
    1 => :narrow(name, Narrowing { exceptions: [Block { ..block, last_day: day_count }] })
    2 => :narrow(name, Narrowing { last_day: block.first_day })
    3 => :extend(name, block.last_day)
    4 | 5 => :extend(name, day_count - 1)
    else => {
      free = rng.choice(names.filter(other => not @signed.has(other))) else any_name
      exclusive_grant(free, match rng.below(4) {
        0 => Block { ..block, places: places[..2], first_day: 0, last_day: 0 }
        1 => block
        else => Block { ..block, places: block.places[..1], first_day: block.last_day }
      })
    }
  }
}
