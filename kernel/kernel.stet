// The kernel's state and its event loop. Each task has a processor to itself.

part syscalls

import ./agenda { Agenda }
import ./calls { Call, Check, Program, Reply, TaskId }
import ./report { Run }
import ./settings { Settings }
import ./task { State, Task }
import ./world { World }

type Event = wake(TaskId)

type Kernel<P: Program, W: World> {
  settings: Settings,
  world: W,
  tasks: List<Task<P>>,
  agenda: Agenda<Event> = Agenda.new(),
  now: Duration = 0s,
  totals: Run = Run {},
}

// Runs the programs until they've all ended, or the time is up.
pub fn run<P: Program, W: World>(settings: Settings, programs: [P], edit world: W) -> Run {
  tasks = programs.map(program => Task { state: State { program, phase: :resuming(:started) } })
  var kernel = Kernel { settings, world, tasks }
  for index in 0..programs.size { kernel.schedule(TaskId { index }) }

  kernel.handle_events()
  kernel.close_totals()
  world = take kernel.world
  take kernel.totals
}

fn Kernel.handle_events(edit self) {
  while @agenda.pop() is some(entry) {
    if @settings.time_limit is some(limit) and entry.at > limit {
      @now = limit
      @totals.outcome = :out_of_time
      return
    }

    @now = entry.at
    match entry.event {
      :wake(id) => @wake(id)
    }
  }
}

fn Kernel.close_totals(edit self) {
  @totals.elapsed = @now
  for edit task in @tasks {
    task.state.count_work(@now)
    @totals.work_done += task.state.work_done
  }
}

// Has a task go on when it's next ready.
fn Kernel.schedule(edit self, id: TaskId) {
  _ = @agenda.add(@tasks[id.index].state.ready_at, :wake(id))
}

fn Kernel.wake(edit self, id: TaskId) {
  edit state = @tasks[id.index].state
  state.count_work(@now)
  state.step()
  @totals.calls += 1
  @carry_out(id)
}
