// The lemmas for a fleet's claims, and the terms that only its helpers use.
part of couriers

// Whether a group is one of the first `count`.
spec fn is_among(group: Group, statuses: Int, count: Int) -> Bool {
  group.zone >= 0 and 0 <= group.status < statuses and number_for(group, statuses) < count
}

spec fn are_checked<Record: Plain>(
  changes: [Change],
  statuses: Int,
  layout: Layout,
  store: Store<Record>,
) -> Bool {
  every change in changes {
    is_among(change.to, statuses, layout.group_count())
      and store.record_of(change.courier) is not none
  }
}

// Whether the directory has each courier's last change.
spec fn has_staged<Record: Plain>(
  store: Store<Record>,
  earlier: Store<Record>,
  changes: [Change],
  statuses: Int,
) -> Bool {
  every handle: Handle {
    group_for(store.number_of(handle), statuses)
      == (last_given(changes, handle) else group_for(earlier.number_of(handle), statuses))
  }
}

// Whether these new handles find the first few arrivals, and nothing else has changed.
spec fn have_arrived<Record: Plain>(
  store: Store<Record>,
  earlier: Store<Record>,
  handles: [Handle],
  arrivals: [Arrival<Record>],
  statuses: Int,
) -> Bool {
  handles.size <= arrivals.size
    and handles.all_distinct(handle => handle)
    and (every at, handle in handles {
      earlier.record_of(handle) is none
        and not earlier.has_removed(handle)
        and identical(store.record_of(handle), some(arrivals[at].record))
        and group_for(store.number_of(handle), statuses) == arrivals[at].group
    })
    and every other: Handle {
      store.has_removed(other) == earlier.has_removed(other)
        and (handles.has(other) or store.keeps(earlier, other))
    }
}

proof fn one_more_arrives<Record: Plain>(
  store: Store<Record>,
  earlier: Store<Record>,
  start: Store<Record>,
  handles: [Handle],
  handle: Handle,
  arrivals: [Arrival<Record>],
  statuses: Int,
) {
  require handles.size < arrivals.size and have_arrived(earlier, start, handles, arrivals, statuses)
  require earlier.record_of(handle) is none and not earlier.has_removed(handle)
  require identical(store.record_of(handle), some(arrivals[handles.size].record))
  require group_for(store.number_of(handle), statuses) == arrivals[handles.size].group
  require every other: Handle {
    store.has_removed(other) == earlier.has_removed(other)
      and (other == handle or store.keeps(earlier, other))
  }

  claim have_arrived(store, start, handles + [handle], arrivals, statuses)
}

// `get` can't have claims, so this says what it returns.
proof fn Fleet.finds_records(self) {
  claim every handle: Handle { identical(@get(handle), @store.record_of(handle)) }
}
