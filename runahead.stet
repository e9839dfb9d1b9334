// A simulated kernel that lets tasks continue on a predicted system call result, tracks who comes
// to depend on the guess, and rolls them back if it was wrong.
//
// Write your tasks as a `Program` and their surroundings as a `World`, and run them on a `Machine`.

pub module

import ./kernel/calls
import ./kernel/kernel
import ./kernel/layout { Layout }
import ./kernel/predictor
import ./kernel/report
import ./kernel/settings
import ./kernel/world

pub type Settings = settings.Settings
pub type Tolerance = predictor.Tolerance

pub trait Program = calls.Program
pub type Call = calls.Call
pub type Reply = calls.Reply
pub type Ending = calls.Ending
pub type Check = calls.Check
pub type Span = calls.Span
pub type TaskId = calls.TaskId
pub type PipeId = calls.PipeId
pub type PredictorId = calls.PredictorId

pub trait World = world.World
pub type Answer = world.Answer

pub type Report = report.Report
pub type Run = report.Run
pub type Outcome = report.Outcome
pub type Predictor = predictor.Predictor
pub type TraceEntry = report.TraceEntry
pub type Activity = report.Activity

// What a run starts with. Running a Machine doesn't change it, so it can be run again.
pub type Machine<P: Program> { pub settings: Settings, layout: Layout<P> = Layout {} }

pub fn Machine.new(settings: Settings = Settings {}) -> Machine<P> { Machine { settings } }

// Adds a task, which starts when the run does.
pub fn Machine.spawn(edit self, take program: P) -> ignorable TaskId { @layout.add_task(program) }

// The program that a task will start with. Edit it to give it handles that were made later.
pub fn Machine.program(self, task: TaskId) -> edit P { @layout.program(task) }

// Adds a pipe that holds up to `capacity` messages. Any task that has its handle can use either
// end.
pub fn Machine.add_pipe(edit self, capacity: Size) -> PipeId {
  require capacity >= 1

  @layout.add_pipe(capacity)
}

// Adds a predictor. Give one to each kind of file, so that a kind that often changes doesn't stop
// the kernel from guessing about the others.
pub fn Machine.add_predictor(edit self, name: Str) -> PredictorId { @layout.add_predictor(name) }

// Runs the tasks in `world`. To find the time gained, it also runs them without guessing, in a copy
// of the world that's then thrown away.
pub fn Machine.run<P: Program, W: World>(self, edit world: W) -> Report uses tasks {
  var spare_world = copy world
  Report {
    without_guesses: kernel.run(
      Settings { ..@settings, guesses_per_task: 0 },
      @layout,
      edit spare_world,
    ),
    with_guesses: kernel.run(@settings, @layout, edit world),
  }
}
