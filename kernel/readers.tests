type Step = join(Bool) | leave(u8) | pop | pop_try

// A task's number is also its turn.
data Waiter { task: TaskId, is_try: Bool }

test "reads and tries leave a queue as they would one plain list" (steps: List<Step>) {
  var readers = Readers.new(), model = List<Waiter>()
  for turn, step in steps {
    match step {
      :join(is_try) => {
        readers.join(turn, TaskId { index: turn }, is_try)
        model.push(Waiter { task: TaskId { index: turn }, is_try })
      }
      :leave(age) => {
        readers.leave(turn - Int(age))
        model.retain(waiter => waiter.task.index != turn - Int(age))
      }
      :pop => expect readers.pop() == if model.is_empty() { none } else { model.remove(0).task }
      :pop_try => {
        first = model.find_where(waiter => waiter.is_try)
        expect readers.pop_try() == if first is some(at) { model.remove(at).task } else { none }
      }
    }

    expect readers.is_empty() == model.is_empty()
  }
}
