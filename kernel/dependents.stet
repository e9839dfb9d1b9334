// Who has come to depend on each slot's guess. Some may have been rolled back since.

import ./calls { PipeId, TaskId }
import ./mask { Mask, Slot, slot_count }

pub type Object = task(TaskId) | pipe(PipeId)

pub type Dependents { lists: List<List<Object>> } where lists.size == slot_count

pub fn Dependents.new() -> Dependents {
  Dependents { lists: List.filled(slot_count, List<Object>()) }
}

pub fn Dependents.add(edit self, object: Object, guesses: Mask) {
  claim every slot in 0..slot_count {
    every other: Object {
      @has(slot, other) == ((old self).has(slot, other) or other == object and guesses.has(slot))
    }
  }

  var left = guesses
  while left.first() is some(next) {
    invariant guesses.covers(left)
    invariant every slot in 0..slot_count {
      @lists[slot]
        == if guesses.has(slot) and not left.has(slot) {
          (old @lists)[slot] + [object]
        } else {
          (old @lists)[slot]
        }
    }

    @lists[next].push(object)
    left = left.without(next)
  }
}

pub fn Dependents.last(self, slot: Slot) -> Object? {
  claim if result is none {
    every object: Object { not @has(slot, object) }
  }

  @lists[slot].last()
}

pub fn Dependents.drop_last(edit self, slot: Slot) {
  claim every other in 0..slot_count {
    every object: Object {
      if (old self).has(other, object) {
        @has(other, object) or other == slot and (old self).last(slot) == object
      }
    }
  }

  _ = @lists[slot].pop()
}

pub spec fn Dependents.has(self, slot: Slot, object: Object) -> Bool { @lists[slot].has(object) }
