// The life of a guess, and the output that waits for it.

part of kernel

type Guess {
  owner: TaskId,
  check: Check,
  answer: Ticket? = none,  // The event that will settle it. It's none while the question is held.
}

fn Kernel.can_guess(self, id: TaskId, check: Check) -> Bool {
  held_questions = if @question_awaits(id).is_empty() { 0 } else { 1 }
  @predictors[check.predictor.index].is_on
    and @tasks[id.index].own_guesses < @settings.guesses_per_task
    and @open_guesses.size() < slot_count
    and @has_space(1 + held_questions)
}

// The guesses that have to be confirmed before this task's question may be sent.
fn Kernel.question_awaits(self, id: TaskId) -> Mask {
  if @settings.questions_are_harmless { no_guesses } else { @mask_of(id) }
}

// Tells a task that its file is unchanged, without waiting to find out.
fn Kernel.guess(edit self, id: TaskId, take check: Check) {
  slot = @open_guesses.first_free() else panic("can_guess found a free slot")
  @open_guesses = @open_guesses.union(Mask.only(slot))
  @guesses[slot] = Guess { owner: id, check }
  @tasks[id.index].own_guesses += 1
  @totals.guesses += 1
  @record(id, :guessed(slot))

  @emit(:question(slot), @question_awaits(id))
  cost = @depend(id, Mask.only(slot))
  @reply(id, :unchanged, cost)
}

fn Kernel.guess_in(self, slot: Slot) -> edit Guess {
  @guesses[slot] else panic("the slot's guess is open")
}

// Sends output to the outside, now if it awaits no guess, or else once they're all confirmed.
fn Kernel.emit(edit self, take output: Output, awaits: Mask) {
  if @outbox.pass(output, awaits) is some(certain) { @send(certain) } else { @note_space() }
}

fn Kernel.send(edit self, output: Output) {
  match output {
    :line(line) => @world.show(line, @now)
    :question(slot) => {
      file = @guess_in(slot).check.file
      answer = @world.version_of(file, @now)
      ticket = @agenda.add(@now + answer.delay, :answer(slot, answer.value))
      @guess_in(slot).answer = ticket
      @asked_guesses = @asked_guesses.union(Mask.only(slot))
    }
  }
}

fn Kernel.settle(edit self, slot: Slot, version: Int) {
  guess = @guess_in(slot)
  was_right = version == guess.check.version
  (owner, predictor) = (guess.owner, guess.check.predictor)
  @score(owner, predictor, was_right)
  if was_right { @confirm(slot) } else { @refute(slot, version) }
  @retry_stalled()
}

fn Kernel.score(edit self, asker: TaskId, id: PredictorId, was_hit: Bool) {
  edit predictor = @predictors[id.index]
  was_on = predictor.is_on
  predictor.score(was_hit)
  if predictor.is_on == was_on { return }
  @record(asker, if was_on { :switched_off(id) } else { :switched_on(id) })
  if not was_on { @retry_stalled() }
}

fn Kernel.confirm(edit self, slot: Slot) {
  @totals.right_guesses += 1
  @record(@guess_in(slot).owner, :confirmed(slot))
  while @next_dependent(slot) is some(dependent) { @release(dependent, slot) }
  @close_guess(slot)
  for output in @outbox.confirm(slot) { @send(output) }
}

fn Kernel.refute(edit self, slot: Slot, version: Int) {
  owner = @guess_in(slot).owner
  @totals.wrong_guesses += 1
  @record(owner, :refuted(slot))
  while @next_dependent(slot) is some(dependent) { @restore(dependent, slot) }
  @outbox.discard(slot)

  // A guess whose owner has gone back to before it was never made. That includes this one.
  for other in 0..slot_count {
    if @guesses[other] is some(guess) and not @mask_of(guess.owner).has(other) {
      @close_guess(other)
    }
  }

  @reply(owner, :changed(version))
}

// Takes out one of those that still depend on a guess.
fn Kernel.next_dependent(edit self, slot: Slot) -> Object? {
  while @dependents[slot].pop() is some(dependent) {
    if @stake_of(dependent).guesses.has(slot) { return dependent }
  }

  none
}

fn Kernel.close_guess(edit self, slot: Slot) {
  owner = @guess_in(slot).owner
  @tasks[owner.index].own_guesses -= 1
  @guesses[slot] = none
  @dependents[slot].clear()
  @open_guesses = @open_guesses.without(slot)
  @asked_guesses = @asked_guesses.without(slot)
}
