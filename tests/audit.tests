// Follows the trace of a random run on the plain kernel, and checks each thing that happened.

import runahead { Reply, Run, TaskId, TraceEntry }
import ./chaos { Contact, Setup, random_setup }
import ./plain { Plain, PlainPipe, PlainTask }

type Audit {
  plain: Plain,
  contacts: Deque<Contact>,  // What the outside saw, and the audit hasn't yet accounted for.
  now: Duration = 0s,
}

fn Audit.new(setup: Setup) -> Audit {
  var plain = Plain { tasks: Map(), pipes: Map() }
  for id in setup.tasks {
    plain.tasks[id] = PlainTask { program: setup.machine.program(id) }
  }

  for id, capacity in setup.capacities { plain.pipes[id] = PlainPipe { capacity } }
  Audit { plain, contacts: Deque.of(setup.world.contacts) }
}

fn Audit.follow(edit self, entry: TraceEntry) {
  expect entry.at >= @now
  if entry.at > @now { @expect_no_needless_waits() }
  @now = entry.at
  match entry.activity {
    :called(call) => @plain.step(entry.task, call)
    :replied(:child_of(parent)) =>
      expect @plain.task(entry.task).status == :ready(:child_of(parent))
    :replied(reply) => @finish(entry.task, reply)
    :exited => @finish(entry.task, :done)
    :guessed(_) | :confirmed(_) | :refuted(_) | :rolled_back => panic("guessing is off")
  }
}

fn Audit.finish(edit self, id: TaskId, reply: Reply) {
  match @plain.call_of(id) else panic("a task got a reply without a call") {
    :print(line) => _ = @contact("show {line}")
    :submit(order) => expect reply == :receipt(@contact("submit {order}").value)
    :check(check) => {
      version = @contact("ask {check.file}").value
      expect reply == if version == check.version { :unchanged } else { :changed(version) }
    }
    else => {}
  }

  @plain.finish(id, reply)
}

// The next thing that the outside saw has to be this, and at this moment.
fn Audit.contact(edit self, what: Str) -> Contact {
  contact = @contacts.pop_front() else panic("the outside never saw {what}")
  expect contact.what == what and contact.at == @now
  contact
}

fn Audit.expect_no_needless_waits(self) {
  for id, _ in @plain.tasks { expect not @plain.can_finish(id) }
}

fn Audit.expect_end(self, run: Run) {
  expect @contacts.is_empty() and run.elapsed == @now
  live = @plain.tasks.keys().filter(id => @plain.ending_of(id) is none)
  expect live.all(id => @plain.call_of(id) is not none and not @plain.can_finish(id))
  match run.outcome {
    :finished => expect live.is_empty()
    :stuck(stuck) => expect not live.is_empty() and Set.of(stuck) == Set.of(live)
    :out_of_time => panic("there's no time limit")
  }
}

fn audit(seed: Int) {
  var setup = random_setup(seed)
  run = setup.machine.run(edit setup.world)
  var auditor = Audit.new(setup)
  for entry in run.trace { auditor.follow(entry) }
  auditor.expect_end(run)
}

test "a random run is one that the plain kernel could have made" (seed: Int) { audit(seed) }
