import ./calls { PipeId, PredictorId, Program, TaskId }

// What a run starts with. A handle is a position in one of these lists.
pub data Layout<P: Program> {
  programs: List<P> = [],
  pipe_capacities: List<Size> = [],
  predictor_names: List<Text> = [],
}

pub fn Layout.add_task(edit self, take program: P) -> TaskId {
  @programs.push(program)
  TaskId { index: @programs.size - 1 }
}

pub fn Layout.program(self, task: TaskId) -> edit P { @programs[task.index] }

pub fn Layout.add_pipe(edit self, capacity: Size) -> PipeId {
  @pipe_capacities.push(capacity)
  PipeId { index: @pipe_capacities.size - 1 }
}

pub fn Layout.add_predictor(edit self, name: Str) -> PredictorId {
  @predictor_names.push(name)
  PredictorId { index: @predictor_names.size - 1 }
}
