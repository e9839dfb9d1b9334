import ./calls { Program, TaskId }
import ./kernel
import ./report { Run }
import ./settings { Settings }
import ./world { World }

// What a run starts with. Running a Machine doesn't change it, so it can be run again.
pub type Machine<P: Program> { pub settings: Settings, programs: List<P> = [] }

pub fn Machine.new(settings: Settings = Settings {}) -> Machine<P> { Machine { settings } }

// Adds a task, which starts when the run does.
pub fn Machine.spawn(edit self, take program: P) -> ignorable TaskId {
  @programs.push(program)
  TaskId { index: @programs.size - 1 }
}

pub fn Machine.run<P: Program, W: World>(self, edit world: W) -> Run {
  kernel.run(@settings, @programs, edit world)
}
