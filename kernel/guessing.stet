// The life of a guess, and the output that waits for it.

part of kernel

fn Kernel.can_guess(self, id: TaskId, check: Check) -> Bool {
  held_questions = if @can_reach_server(id, check) { 0 } else { 1 }
  @predictors[check.predictor.index].is_on
    and not @has_its_share_of_guesses(id)
    and @guesses.open.size() < slot_count
    and @has_space(1 + held_questions)
    and not @has_answer_arrived(id, check)
}

fn Kernel.has_its_share_of_guesses(self, id: TaskId) -> Bool {
  @tasks[id.index].own_guesses >= @settings.guesses_per_task
}

// The guesses that have to be confirmed before this task's question may be sent.
fn Kernel.question_awaits(self, id: TaskId) -> Mask {
  if @settings.questions_are_harmless { no_guesses } else { @mask_of(id) }
}

// Whether the server may be asked about this check's file now, or has been already, in a list.
fn Kernel.can_reach_server(self, id: TaskId, check: Check) -> Bool {
  if @tasks[id.index].unused_answer(check.file) is some(listed) {
    listed.arrival is not none
  } else {
    @question_awaits(id).is_empty()
  }
}

// Whether a task comes after a question or a list that the server hasn't heard yet. A question has
// a guess to show for it, but a list has none until it's used, so the task has a record of those.
fn Kernel.follows_held_asking(self, id: TaskId) -> Bool {
  if @mask_of(id).is_empty() { return false }
  not @guesses.asked.covers(@mask_of(id)) or not @awaited_by_lists(id).is_empty()
}

// Tells a task that its file is unchanged, without waiting to find out.
fn Kernel.guess(edit self, id: TaskId, take check: Check) {
  claim (old @guesses.open).first_free() is some(slot) and @tasks[id.index].history.mask.has(slot)
  claim @tasks.size == old @tasks.size and @tasks[id.index].state.phase is not :calling(_)
  claim @tasks[id.index].history.mask
    == (old @tasks)[id.index].history.mask.union(@guesses_made_since(old self))
  claim @tasks[id.index].is_checkpointed_since((old @tasks)[id.index], true)
  claim @tasks[id.index].state.saved_signals == (old @tasks)[id.index].state.saved_signals
  claim every i, task in old @tasks { i == id.index or @tasks[i].is_untouched_since(task) }
  claim if (old self).has_listed(id, old check.file) {
    @is_silent_since(old self)
      and @tasks[id.index].log().is_after_use(old check.file, (old @tasks)[id.index].log())
  } else {
    @tasks[id.index].has_log_of((old @tasks)[id.index])
  }

  slot = @guesses.open.first_free() else panic("can_guess found a free slot")
  @guesses.add(slot, Guess {
    number: @totals.guesses,
    owner: id,
    predictor: check.predictor,
    version: check.version,
  })

  @tasks[id.index].own_guesses += 1
  @totals.guesses += 1
  @record(id, :guessed(slot))

  // An answer is used up before the checkpoint, since the check is kept even if its guess is wrong.
  if @is_listed(id, check) {
    @guess_at_listed(id, slot, check.file)
  } else {
    @emit(:question(slot, take check.file), @question_awaits(id))
  }

  prove @guesses_made_since(old self) == Mask.only(slot)
  prove identical(@tasks[id.index].history, (old @tasks)[id.index].history)
  cost = @depend(id, Mask.only(slot))
  @reply(id, :unchanged, cost)
}

// Sends output to the outside, now if it awaits no guess, or else once they're all confirmed.
fn Kernel.emit(edit self, take output: Output, awaits: Mask) {
  claim @is_untouched_since(old self)
  claim if awaits.is_empty() {
    @has_told(contacts_for(old output), old self)
  } else {
    @has_held(Held { awaits, output: old output }, old self)
  }

  if @outbox.pass(output, awaits) is some(certain) { @send(certain) } else { @note_space() }
}

fn Kernel.send(edit self, output: Output) {
  claim @outside.told == old @outside.told + contacts_for(output) and @is_untouched_since(old self)

  match output {
    :line(line) => @outside.show(line, @now)
    :question(slot, file) => {
      answer = @outside.ask(file, @now)
      @await_answer(slot, @arrival_of(answer))
    }
    :list(asker, first, files) => @send_list(asker, first, files)
  }
}

fn Kernel.arrival_of(edit self, answer: Answer) -> Arrival {
  Arrival { version: answer.value, due: @agenda.reserve(@now + answer.delay) }
}

// Has a guess settled when the answer to its question, which has been sent, arrives.
fn Kernel.await_answer(edit self, slot: Slot, arrival: Arrival) {
  @agenda.add_reserved(arrival.due, :answer(slot, arrival.version))
  @guesses.note_asked(slot, arrival.due.ticket)
}

fn Kernel.send_all(edit self, outputs: [Output]) {
  claim @outside.told == old @outside.told + outputs.flat_map(contacts_for)
  claim @is_untouched_since(old self)

  for output in outputs { @send(output) }
}

fn Kernel.settle(edit self, slot: Slot, version: Int) {
  claim (old @guesses).get(slot) is some(guess)
    and if version == guess.version {
      @has_confirmed(slot, old self)
    } else {
      @has_refuted(slot, guess.owner, version, old self)
    }

  guess = @guesses.at(slot)
  was_right = version == guess.version
  (owner, predictor, listed) = (guess.owner, guess.predictor, guess.listed)
  if listed is some(answer) { @note_scored(owner, answer) }
  @score(owner, predictor, was_right)
  if was_right {
    @confirm(slot)
    prove @has_confirmed(slot, old self)
  } else {
    @refute(slot, version)
    prove @is_back_before(slot, old self, owner)
    prove @has_refuted(slot, owner, version, old self)
  }

  @announce_settled(slot, was_right)
}

fn Kernel.score(edit self, asker: TaskId, id: PredictorId, was_hit: Bool) {
  edit predictor = @predictors[id.index]
  was_on = predictor.is_on
  predictor.score(was_hit)
  if predictor.is_on == was_on { return }
  @record(asker, if was_on { :switched_off(id) } else { :switched_on(id) })
  if not was_on { @announce(:switched_on(id)) }
}

fn Kernel.confirm(edit self, slot: Slot) {
  claim @has_confirmed(slot, old self)

  @totals.right_guesses += 1
  @record(@guesses.at(slot).owner, :confirmed(slot))
  while @next_dependent(slot) is some(dependent) {
    invariant every i, was in old @tasks {
      @tasks[i].is_untouched_since(was)
        or was.history.mask.has(slot) and @tasks[i].is_freed_from(slot, was)
    }

    invariant every i, was in old @pipes {
      @pipes[i].is_untouched_since(was)
        or was.mask().has(slot) and @pipes[i].is_freed_from(slot, was)
    }

    @release(dependent, slot)
  }

  @close_guess(slot)
  @send_all(@outbox.confirm(slot))
}

fn Kernel.refute(edit self, slot: Slot, version: Int) {
  claim (old @guesses).get(slot) is some(guess)
    and @has_refuted(slot, guess.owner, version, old self)

  owner = @guesses.at(slot).owner
  @totals.wrong_guesses += 1
  @record(owner, :refuted(slot))
  @restore_dependents(slot)

  spec restored = self
  was_open = @guesses.open

  // A guess whose owner has gone back to before it was never made. That includes this one.
  for other in 0..slot_count {
    invariant @is_untouched_since(restored) and @has_forgotten_ended_guesses(old self)

    if @guesses.get(other) is some(guess) and not @mask_of(guess.owner).has(other) {
      @close_guess(other)
    }
  }

  @outbox.discard(was_open.minus(@guesses.open).union(Mask.only(slot)))
  @reply(owner, :changed(version))
}

fn Kernel.restore_dependents(edit self, slot: Slot) {
  claim @is_back_before(slot, old self, none)

  while @next_dependent(slot) is some(dependent) {
    invariant every i, was in old @tasks {
      @tasks[i].is_untouched_since(was) or @tasks[i].is_back_before(slot, was, none)
    }

    invariant every i, was in old @pipes {
      @pipes[i].is_untouched_since(was)
        or was.mask().has(slot) and @pipes[i].is_back_before(slot, was)
    }

    @restore(dependent, slot)

    prove every i, was in old @pipes {
      @pipes[i].is_untouched_since(was)
        or was.mask().has(slot) and @pipes[i].is_back_before(slot, was)
    }
  }
}

// Finds one of those that still depend on a guess.
fn Kernel.next_dependent(edit self, slot: Slot) -> Object? {
  claim if result is some(object) { @depends_on(object, slot) } else { @has_no_dependents(slot) }

  while @dependents.last(slot) is some(dependent) {
    if @stake_of(dependent).guesses.has(slot) { return dependent }
    @dependents.drop_last(slot)
  }

  none
}

fn Kernel.close_guess(edit self, slot: Slot) {
  owner = @guesses.at(slot).owner
  @tasks[owner.index].own_guesses -= 1
  @guesses.remove(slot)
  if @next_dependent(slot) is not none {
    panic("a guess is undone along with all that depends on it")
  }
}
