import ./calls { PipeId, PredictorId, Program, TaskId }
import ./kernel
import ./layout { Layout }
import ./report { Report }
import ./settings { Settings }
import ./world { World }

// What a run starts with. Running a Machine doesn't change it, so it can be run again.
pub type Machine<P: Program> { pub settings: Settings, layout: Layout<P> = Layout {} }

pub fn Machine.new(settings: Settings = Settings {}) -> Machine<P> { Machine { settings } }

// Adds a task, which starts when the run does.
pub fn Machine.spawn(edit self, take program: P) -> ignorable TaskId {
  @layout.programs.push(program)
  TaskId { index: @layout.programs.size - 1 }
}

// The program that a task will start with. Edit it to give it handles that were made later.
pub fn Machine.program(self, task: TaskId) -> edit P { @layout.programs[task.index] }

// Adds a pipe that holds up to `capacity` messages. Any task that has its handle can use either
// end.
pub fn Machine.add_pipe(edit self, capacity: Size) -> PipeId {
  require capacity >= 1

  @layout.pipe_capacities.push(capacity)
  PipeId { index: @layout.pipe_capacities.size - 1 }
}

// Adds a predictor. Give one to each kind of file, so that a kind that often changes doesn't stop
// the kernel from guessing about the others.
pub fn Machine.add_predictor(edit self, name: Str) -> PredictorId {
  @layout.predictor_names.push(name)
  PredictorId { index: @layout.predictor_names.size - 1 }
}

// Runs the tasks in `world`. To find the time gained, it also runs them without guessing, in a copy
// of the world that's then thrown away.
pub fn Machine.run<P: Program, W: World>(self, edit world: W) -> Report {
  var spare_world = copy world
  Report {
    without_guesses: kernel.run(
      Settings { ..@settings, guesses_per_task: 0 },
      @layout,
      edit spare_world,
    ),
    with_guesses: kernel.run(@settings, @layout, edit world),
  }
}
