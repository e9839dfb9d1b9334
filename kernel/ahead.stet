// Asking ahead, and the checks that use up the answers.

part of kernel

fn Kernel.ask_ahead(edit self, id: TaskId, files: [Text]) {
  claim @has_left_call(id, old self)
    and @has_changed_only_state_and_listings_of(id, old self)
    and @has_guarded_list(id, files, old self)
  claim if files.is_empty() {
    @tasks[id.index].has_log_of((old @tasks)[id.index])
  } else {
    @tasks[id.index].log().is_after_list(once_each(files), (old @tasks)[id.index].log())
  }

  if not files.is_empty() {
    distinct = without_repeats(files)
    first = @tasks[id.index].list(distinct)
    awaits = @question_awaits(id)
    @emit(:list(id, first, distinct), awaits)
    @follow_lists(id, awaits)
  }

  @reply(id, :done)
}

// Has a task come after lists that await these guesses, all of which it depends on.
fn Kernel.follow_lists(edit self, id: TaskId, awaits: Mask) {
  guesses = awaits.union(@awaited_by_lists(id))
  @tasks[id.index].state.lists_await = Awaited { guesses, made: @totals.guesses }
}

// The guesses that have to be confirmed before each list that this task comes after has been sent.
fn Kernel.awaited_by_lists(self, id: TaskId) -> Mask {
  lists = @tasks[id.index].state.lists_await
  var awaits = no_guesses, left = lists.guesses
  while left.first() is some(slot) {
    if @guesses.get(slot) is some(guess) and guess.number < lists.made {
      awaits = awaits.union(Mask.only(slot))
    }

    left = left.without(slot)
  }

  awaits
}

fn without_repeats(files: [Text]) -> List<Text> {
  claim result == once_each(files)

  var seen = Set<Text>(), distinct = List<Text>()
  for at, file in files {
    invariant distinct == once_each(files[..at])
    invariant every name: Text { seen.has(name) == files[..at].has(name) }

    if seen.add(file) { distinct.push(file) }
  }

  distinct
}

// An answer gets no event until a check needs it, so an unused one never prolongs the run.
fn Kernel.send_list(edit self, asker: TaskId, first: AnswerId, files: [Text]) {
  claim @outside.told == old @outside.told + questions_about(files)
  claim @is_untouched_since(old self)

  @totals.asked_ahead += files.size
  for at, file in files {
    arrival = @arrival_of(@outside.ask(file, @now))
    @tasks[asker.index].made_listings().note_sent(first + at, arrival)
  }

  var left = @guesses.on_held_lists
  while left.first() is some(slot) {
    @await_listed(slot)
    left = left.without(slot)
  }
}

fn Kernel.is_listed(self, id: TaskId, check: Check) -> Bool {
  claim result == @has_listed(id, check.file)

  @tasks[id.index].unused_answer(check.file) is not none
}

fn Kernel.has_answer_arrived(self, id: TaskId, check: Check) -> Bool {
  @tasks[id.index].unused_answer(check.file)?.arrival is some(arrival)
    and @agenda.has_reached(arrival.due)
}

fn Kernel.guess_at_listed(edit self, id: TaskId, slot: Slot, file: Str) {
  claim identical(@tasks, (old @tasks).with_item_at(id.index, @tasks[id.index]))
  claim identical(@tasks[id.index].state, (old @tasks)[id.index].state)
  claim identical(@tasks[id.index].history, (old @tasks)[id.index].history)
  claim @tasks[id.index].log().is_after_use(file, (old @tasks)[id.index].log())

  (answer, listed) = @tasks[id.index].use_answer(file)
  @guesses.note_listed(slot, answer)
  if listed.arrival is some(arrival) { @await_answer(slot, arrival) }
}

// Has a guess on a held list await its answer, if that list has just been sent.
fn Kernel.await_listed(edit self, slot: Slot) {
  guess = @guesses.at(slot)
  answer = guess.listed else panic("a guess on a list has used one of its answers")
  if @tasks[guess.owner.index].made_listings().arrival_of(answer) is some(arrival) {
    @await_answer(slot, arrival)
  }
}

// Gives the true reply to a check of a listed file, once the answer has arrived.
fn Kernel.check_listed(edit self, id: TaskId, check: Check) {
  claim @has_left_call(id, old self) and @has_changed_only_state_and_listings_of(id, old self)
  claim @tasks[id.index].log().is_after_use(check.file, (old @tasks)[id.index].log())

  (answer, listed) = @tasks[id.index].use_answer(check.file)
  arrival = listed.arrival else panic("a check waits until its list is sent")
  was_hit = arrival.version == check.version
  reply: Reply = if was_hit { :unchanged } else { :changed(arrival.version) }
  score = ListedScore { answer, predictor: check.predictor, was_hit }
  if @agenda.has_reached(arrival.due) {
    @reply(id, reply)
    if not listed.is_scored { @score_listed(id, score) }
  } else {
    @agenda.add_reserved(arrival.due, :listed_score(id))
    @tasks[id.index].state.answer = arrival.due.ticket
    @tasks[id.index].made_listings().coming_score = score
    @reply(id, reply, arrival.due.at - @now)
  }
}

fn Kernel.score_awaited(edit self, asker: TaskId) {
  if @tasks[asker.index].made_listings().coming_score.take() is some(score) {
    @score_listed(asker, score)
  }
}

fn Kernel.score_listed(edit self, asker: TaskId, score: ListedScore) {
  @note_scored(asker, score.answer)
  @score(asker, score.predictor, score.was_hit)
}

fn Kernel.note_scored(edit self, asker: TaskId, answer: AnswerId) {
  claim @is_untouched_since(old self)

  @tasks[asker.index].made_listings().note_scored(answer)
}

// Frees a task's listings, and counts the answers that it used.
fn Kernel.close_listings(edit self, id: TaskId) {
  @used_answers += @tasks[id.index].listings.take()?.uses else 0
}
