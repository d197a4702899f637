// What each pass of a mixed batch does to a fleet's parts, once it has got through `count` steps.
part of couriers

// This is `Fleet.refusal_at`, for a fleet's parts.
spec fn step_refusal<Record: Plain>(
  steps: [Step<Record>],
  position: Int,
  zones: Int,
  statuses: Int,
  store: Store<Record>,
) -> Refusal? {
  step = try steps.get(position)
  if step is :join(_, group) | :change(_, group) {
    if not (0 <= group.zone < zones and 0 <= group.status < statuses) { return :no_such_group }
  }

  if step is :leave(handle) | :change(handle, _) {
    if store.record_of(handle) is none or leaves_at(steps, handle) < position {
      return :no_such_courier
    }
  }

  none
}

spec fn are_accepted<Record: Plain>(
  steps: [Step<Record>],
  count: Int,
  zones: Int,
  statuses: Int,
  store: Store<Record>,
) -> Bool {
  every position in 0..count {
    step_refusal(steps, position, zones, statuses, store) is none
  }
}

spec fn StepSpans.cover<Record: Plain>(self, steps: [Step<Record>]) -> Bool {
  covers(@leaves, steps, is_leave)
    and covers(@changes, steps, is_change)
    and covers(@joins, steps, is_join)
}

// Whether each leaver is in the fleet, and only leaves once.
spec fn are_valid<Record: Plain>(steps: [Step<Record>], store: Store<Record>) -> Bool {
  every at, step in steps {
    if step is :leave(handle) {
      store.record_of(handle) is not none and leaves_at(steps, handle) == at
    }
  }
}

spec fn have_groups<Record: Plain>(steps: [Step<Record>], statuses: Int, group_count: Int) -> Bool {
  every step in steps {
    if step is :join(_, group) | :change(_, group) { is_among(group, statuses, group_count) }
  }
}

// Whether each id that's marked is that of a leaver among the steps in first..end.
spec fn marks_only<Record: Plain>(
  leavers: Marks,
  steps: [Step<Record>],
  first: Int,
  end: Int,
) -> Bool {
  every id in 0..leavers.limit() {
    not leavers.is_marked(id) or any at in first..end {
      steps.get(at) is some(:leave(handle)) and id_of(handle) == id
    }
  }
}

// Whether a handle finds a courier just if its id is in use.
spec fn is_told_by_id<Record: Plain>(store: Store<Record>, handle: Handle) -> Bool {
  id_of(handle) < store.directory.capacity()
    and store.directory.is_in_use(id_of(handle)) == (store.record_of(handle) is not none)
}

spec fn have_left<Record: Plain>(
  store: Store<Record>,
  earlier: Store<Record>,
  steps: [Step<Record>],
  count: Int,
) -> Bool {
  every handle: Handle {
    if leaves_at(steps, handle) < count {
      store.has_removed(handle) and not store.directory.is_in_use(id_of(handle))
    } else {
      store.keeps(earlier, handle) and store.has_removed(handle) == earlier.has_removed(handle)
    }
  }
}

spec fn answers_leaves<Record: Plain>(
  answers: [Answer<Record>],
  earlier: [Answer<Record>],
  store: Store<Record>,
  steps: [Step<Record>],
  count: Int,
) -> Bool {
  answers.size == earlier.size and every at, answer in answers {
    if at < count and steps.get(at) is some(:leave(handle)) {
      answer is :left(record) and identical(store.record_of(handle), some(record))
    } else {
      identical(answer, earlier[at])
    }
  }
}

spec fn have_changed<Record: Plain>(
  store: Store<Record>,
  earlier: Store<Record>,
  steps: [Step<Record>],
  count: Int,
  statuses: Int,
) -> Bool {
  every handle: Handle {
    earlier.record_of(handle) is none
      or group_for(store.number_of(handle), statuses)
        == (last_change(steps, count, handle) else group_for(earlier.number_of(handle), statuses))
  }
}

spec fn answers_changes<Record: Plain>(
  answers: [Answer<Record>],
  earlier: [Answer<Record>],
  steps: [Step<Record>],
  count: Int,
) -> Bool {
  answers.size == earlier.size and every at, answer in answers {
    if at < count and steps.get(at) is some(:change(_, _)) {
      answer is :nothing
    } else {
      identical(answer, earlier[at])
    }
  }
}

spec fn have_joined<Record: Plain>(
  store: Store<Record>,
  earlier: Store<Record>,
  steps: [Step<Record>],
  answers: [Answer<Record>],
  count: Int,
  statuses: Int,
) -> Bool {
  (every at in 0..count {
    if steps.get(at) is some(:join(record, group)) {
      joiner_at(steps, answers, at) is some(handle)
        and earlier.record_of(handle) is none
        and not earlier.has_removed(handle)
        and identical(store.record_of(handle), some(record))
        and group_for(store.number_of(handle), statuses) == group
    }
  })
    and have_own_handles(steps, answers, count)
    and every other: Handle {
      store.has_removed(other) == earlier.has_removed(other)
        and (store.keeps(earlier, other) or is_joiner(steps, answers, count, other))
    }
}

spec fn keeps_other_answers<Record: Plain>(
  answers: [Answer<Record>],
  earlier: [Answer<Record>],
  steps: [Step<Record>],
) -> Bool {
  answers.size == earlier.size and every at, answer in answers {
    steps.get(at) is some(:join(_, _)) or identical(answer, earlier[at])
  }
}

// Steps that aren't leaves add nothing to the leavers, or to the room that they make.
proof fn skips_to_leave<Record: Plain>(steps: [Step<Record>], first: Int, position: Int) {
  require 0 <= first <= position < steps.size
  require every at in first..position { steps[at] is not :leave(_) }
  decreases position - first
  claim room_made(steps[..position + 1])
    == room_made(steps[..first])
      + Int(steps[position] is :leave(handle) and not is_last_of_id(handle))
  claim count_leaves(steps[..position + 1])
    == count_leaves(steps[..first]) + Int(steps[position] is :leave(_))

  if first < position { skips_to_leave(steps, first + 1, position) }
}

// Steps that aren't changes leave everyone's last change as it was.
proof fn skips_other_steps<Record: Plain>(steps: [Step<Record>], first: Int, end: Int) {
  require 0 <= first <= end <= steps.size
  require every at in first..end { steps[at] is not :change(_, _) }
  decreases end - first
  claim every handle: Handle {
    last_change(steps, end, handle) == last_change(steps, first, handle)
  }

  if first < end { skips_other_steps(steps, first, end - 1) }
}
