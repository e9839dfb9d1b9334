// Random programs and a random world. A program mixes all that it's told into the number that
// chooses its next call, so any slip in what it sees changes everything that it does afterward.

import random
import runahead {
  Answer, Call, Check, Machine, PipeId, PredictorId, Program, Reply, Settings, Span, TaskId, World,
}

pub table Habit | usual_share: Size {
  check         | 25
  work          | 15
  print         | 15
  submit        | 4
  write         | 13
  read          | 11
  close         | 1
  fork          | 4
  join          | 2
  signal        | 7
  pause         | 1
  kill          | 2
  ask_ahead     | 15
  try_read      | 11
}

pub data Wanderer {
  memory: u64,
  calls_left: Int,
  habits: Frozen<List<Habit>>,  // Each call is drawn from these.
  opening: List<Habit> = [],    // Apart from the first few, if they're given here.
  predictors: List<PredictorId>,
  pipes: List<PipeId>,
  tasks: List<TaskId> = [],
  longest_work: Span? = none,  // If it's given, one span in ten is this long.

  // One that asks ahead has few files, so its lists and its checks often meet.
  asks_ahead: Bool = false,

  // A fragile one also checks files that always change. If it's told that one hasn't, it's misled,
  // and misleads others with negative numbers. Only then may it panic, so no panic is ever real.
  is_fragile: Bool = false,
  expects_change: Bool = false,
  is_misled: Bool = false,
}

pub Wanderer is Program {
  fn step(edit self, reply: Reply) -> Call {
    @hear(reply)
    if @is_broken() { panic("a wrong guess broke a step") }
    if reply is :parent_of(other) | :child_of(other) { @tasks.push(other) }
    if reply is :child_of(_) { @calls_left /= 2 }
    if @calls_left == 0 { return :exit(@pick(100)) }
    @calls_left -= 1

    predictor = @predictors[@pick(@predictors.size)]
    pipe = @pipes[@pick(@pipes.size)]
    task = @tasks[@pick(@tasks.size)]
    habit = if @opening.is_empty() { @habits[@pick(@habits.size)] } else { @opening.remove(0) }
    match habit {
      :check => {
        @expects_change = @is_fragile and @pick(4) == 0
        file = if @expects_change { "new" } else { @pick_file() }
        is_odd = @asks_ahead and not @expects_change and @pick(10) == 0
        :check(Check { predictor, file, version: if is_odd { 2 } else { 1 } })
      }
      :ask_ahead => {
        var files = List<Text>()
        for _ in 0..@pick(7) {
          files.push(if @is_fragile and @pick(4) == 0 { "new" } else { @pick_file() })
        }

        :ask_ahead(files)
      }
      :work => :work(stretched(@pick(40), 1us, @longest_work))
      :print => :print("{@memory}")
      :submit => :submit("{@memory}")
      :write => :write(pipe, "{@pick_news()}")
      :read => :read(pipe)
      :try_read => :try_read(pipe)
      :close => :close(pipe)
      :fork => :fork
      :join => :join(task)
      :signal => :signal(task, @pick_news())
      :pause => :pause
      :kill => :kill(task)
    }
  }

  fn on_signal(edit self, number: Int) {
    @hear_number(number)
    if @is_broken() { panic("a wrong guess broke a handler") }
  }
}

pub fn Wanderer.panics_at_reply(take self, reply: Reply) -> Bool {
  @hear(reply)
  @is_broken()
}

pub fn Wanderer.panics_at_signal(take self, number: Int) -> Bool {
  @hear_number(number)
  @is_broken()
}

fn Wanderer.is_broken(self) -> Bool { @is_misled and @memory % 4 == 0 }

fn Wanderer.hear(edit self, reply: Reply) {
  if reply is :unchanged and @expects_change { @is_misled = true }
  @hear_number(fingerprint(reply))
}

fn Wanderer.hear_number(edit self, number: Int) {
  if number < 0 { @is_misled = true }
  @remember(number)
}

fn Wanderer.pick_file(edit self) -> Text { "f{@pick(if @asks_ahead { 4 } else { 1000 })}" }

fn Wanderer.pick_news(edit self) -> Int {
  @pick(1000) - if @is_misled { 2000 } else { 0 }
}

fn Wanderer.remember(edit self, number: Int) {
  mixed = (@memory +% u64.wrap(number) +% 1) *% 0x9e37_79b9_7f4a_7c15
  @memory = mixed ^ (mixed >> 29)
}

fn Wanderer.pick(edit self, choices: Int) -> Int {
  @remember(choices)
  Int(@memory >> 8) % choices
}

fn stretched(count: Int, unit: Span, longest: Span?) -> Span {
  if count % 10 == 9 and longest is some(span) { span } else { count * unit }
}

fn fingerprint(reply: Reply) -> Int {
  match reply {
    :started | :done => 1
    :unchanged => 2
    :closed => 3
    :parent_of(_) => 4
    :child_of(_) => 5
    :ended(:killed) => 6
    :empty => 7
    :ended(:exited(number)) | :changed(number) | :receipt(number) => 10 + number
    :message(text) => 10 + (text.to_int() else panic("a Wanderer writes numbers"))
  }
}

// Something that the outside was told. `value` and `due` are its answer, and when that arrives.
pub data Contact { at: Duration, what: Text, value: Int = 0, due: Duration = 0s }

// Answers take any time from none at all to a few dozen calls.
pub data FickleWorld {
  rng: random.Rng,
  change_rate: F64,
  longest_delay: Span? = none,  // If it's given, one answer in ten takes this long.
  contacts: List<Contact> = [],
  orders: Int? = none,  // If they're counted, they decide the files' versions, and chance doesn't.
}

// The file "f3" is at version 1 from the second order on. Until then its version counts the orders.
pub fn version_after(orders: Int, file: Str) -> Int {
  number = file[1..].to_int() else panic("a Wanderer's files are numbered")
  if orders + 1 >= number { 1 } else { 2 + orders }
}

pub FickleWorld is World {
  fn version_of(edit self, file: Str, now: Duration) -> Answer {
    if @orders is some(orders) {
      return @answer("ask {file}", version_after(orders, file), now)
    }

    version = if file == "new" or @rng.chance(@change_rate) { 2 + @rng.below(9) } else { 1 }
    @answer("ask {file}", version, now)
  }

  fn show(edit self, line: Str, now: Duration) {
    @contacts.push(Contact { at: now, what: "show {line}" })
  }

  fn submit(edit self, order: Str, now: Duration) -> Answer {
    @orders = @orders.map(count => count + 1)
    @answer("submit {order}", @orders else @contacts.size, now)
  }
}

fn FickleWorld.answer(edit self, what: Str, value: Int, now: Duration) -> Answer {
  delay = stretched(@rng.below(20), 10us, @longest_delay)
  @contacts.push(Contact { at: now, what, value, due: now + delay })
  Answer { value, delay }
}

pub data Setup {
  machine: Machine<Wanderer>,
  world: FickleWorld,
  tasks: List<TaskId>,
  capacities: Map<PipeId, Size>,
  predictors: List<PredictorId>,
}

// Each kind of run reaches states that the others seldom do.
pub type Kind =
  | mixed    // Every kind of call.
  | narrow   // Checks and a few other kinds of call, which then meet each other often.
  | crowded  // Enough tasks and checks to use all 64 bits, and to switch predictors back on.
  | fragile  // Programs that may panic on a wrong guess, and often signal each other.

pub fn random_setup(kind: Kind, seed: Int, asks_ahead: Bool = false, tries: Bool = false) -> Setup {
  var rng = random.new(seed)
  var machine = Machine<Wanderer>.new(random_settings(edit rng))
  var capacities = Map<PipeId, Size>(), tasks = List<TaskId>()
  for _ in 0..1 + rng.below(3) {
    capacity = 1 + rng.below(4)
    capacities[machine.add_pipe(capacity)] = capacity
  }

  predictors = [machine.add_predictor("one"), machine.add_predictor("other")]
  habits = Frozen.of(random_habits(kind, asks_ahead, tries, edit rng))
  is_crowded = kind == :crowded
  for _ in 0..if is_crowded { 40 + rng.below(40) } else { 1 + rng.below(6) } {
    program = Wanderer {
      memory: rng.next(),
      calls_left: rng.below(if is_crowded { 6 } else { 40 }),
      habits,
      predictors,
      pipes: capacities.keys(),
      asks_ahead,
      is_fragile: kind == :fragile,
    }

    tasks.push(machine.spawn(program))
  }

  for task in tasks { machine.program(task).tasks = tasks }
  change_rate = F64(rng.below(5)) / 8.0
  Setup { machine, world: FickleWorld { rng, change_rate }, tasks, capacities, predictors }
}

fn random_habits(kind: Kind, asks_ahead: Bool, tries: Bool, edit rng: random.Rng) -> List<Habit> {
  var habits = List<Habit>()
  for habit in Habit.all {
    share = match kind {
      _ if habit == :ask_ahead and not asks_ahead => 0
      _ if habit == :try_read and not tries => 0
      :mixed => habit.usual_share
      :narrow if tries and habit is :write | :read | :try_read => 2 * habit.usual_share
      :narrow if habit is :check | :ask_ahead => habit.usual_share
      :narrow if rng.chance(0.6) => 0
      :narrow => habit.usual_share * (1 + rng.below(3))
      :crowded => habit.usual_share * if habit is :check | :ask_ahead { 6 } else { 1 }
      :fragile => if habit == :signal { 25 } else { habit.usual_share }
    }

    habits.grow_by(share, habit)
  }

  habits
}

pub fn random_settings(edit rng: random.Rng) -> Settings {
  Settings {
    checkpoint_space: if rng.chance(0.5) { rng.below(8) } else { 1024 },
    guesses_per_task: if rng.chance(0.5) { rng.below(4) } else { 64 },
    questions_are_harmless: rng.chance(0.5),
    tolerated_misses: if rng.chance(0.5) { rng.below(6) } else { 16 },
    call_time: (1 + rng.below(3)) * 1us,
    checkpoint_time: rng.below(3) * 2us,
    rollback_time: rng.below(3) * 10us,
    time_limit: if rng.chance(0.25) { rng.below(100) * (1 + rng.below(10)) * 1us } else { none },
    keeps_trace: true,
  }
}
