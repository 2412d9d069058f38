// Why reading the earliest of several sorted batches is the same as sorting all of their inputs.
// None of this is compiled.

part of inbox

// A stable sort, which inserts one input at a time.
spec fn by_time(inputs: [Input]) -> [Input] {
  opaque

  claim is_in_order(result) and result.size == inputs.size

  last = inputs.last() else return []
  others = by_time(inputs[..inputs.size - 1])
  place = place_for(last, others)
  others[..place] + [last] + others[place..]
}

spec fn place_for(new: Input, sorted: [Input]) -> Int {
  sorted.find_where(input => input.at > new.at) else sorted.size
}

// The index that each input of `by_time` came from.
spec fn sources(inputs: [Input]) -> [Int] {
  claim result.size == inputs.size

  last = inputs.last() else return []
  others = sources(inputs[..inputs.size - 1])
  place = place_for(last, by_time(inputs[..inputs.size - 1]))
  others[..place] + [inputs.size - 1] + others[place..]
}

proof fn sources_are_right(inputs: [Input]) {
  claim every i, source in sources(inputs) {
    0 <= source < inputs.size and by_time(inputs)[i] == inputs[source]
  }

  if inputs.size > 0 { sources_are_right(inputs[..inputs.size - 1]) }
}

proof fn source_is_used_once(inputs: [Input], source: Int) {
  claim sources(inputs).count_of(source) == Int(0 <= source < inputs.size)

  if inputs.size > 0 { source_is_used_once(inputs[..inputs.size - 1], source) }
}

proof fn ties_stay_in_order(inputs: [Input], i: Int, j: Int) {
  require 0 <= i < j < inputs.size
  claim sources(inputs)[i] < sources(inputs)[j] or by_time(inputs)[i].at < by_time(inputs)[j].at

  others = inputs[..inputs.size - 1]
  place = place_for(inputs[inputs.size - 1], by_time(others))
  sources_are_right(others)
  if i != place and j != place {
    ties_stay_in_order(others, i - Int(i > place), j - Int(j > place))
  }
}

proof fn by_time_is_stable(inputs: [Input]) {
  claim is_stable_sort(by_time(inputs), inputs)

  sources_are_right(inputs)
  prove every source in 0..inputs.size { sources(inputs).count_of(source) == 1 } by {
    source_is_used_once(inputs, source)
  }

  prove every j in 0..inputs.size {
    every i in 0..j {
      sources(inputs)[i] < sources(inputs)[j] or by_time(inputs)[i].at < by_time(inputs)[j].at
    }
  } by {
    ties_stay_in_order(inputs, i, j)
  }

  keeps_ties_by_indexes(by_time(inputs), inputs, sources(inputs), (a, b) => a.at < b.at)
}

proof fn stable_sort_is_by_time(sorted: [Input], given: [Input]) {
  require is_stable_sort(sorted, given)
  claim sorted == by_time(given)

  by_time_is_stable(given)
  stable_sorts_agree(sorted, by_time(given), given, (a, b) => a.at < b.at)
}

spec fn on_cycle(inputs: [Input], cycle: Int) -> [Input] {
  inputs.filter(input => input.at == cycle)
}

proof fn on_cycle_of_parts(a: [Input], b: [Input], c: [Input], cycle: Int) {
  claim on_cycle(a + b + c, cycle) == on_cycle(a, cycle) + on_cycle(b, cycle) + on_cycle(c, cycle)
}

proof fn sorting_keeps_each_cycle(inputs: [Input], cycle: Int) {
  claim on_cycle(by_time(inputs), cycle) == on_cycle(inputs, cycle)

  if inputs.last() is some(last) {
    rest = inputs[..inputs.size - 1]
    others = by_time(rest)
    place = place_for(last, others)
    sorting_keeps_each_cycle(rest, cycle)
    prove inputs == rest + [last]
    prove others == others[..place] + others[place..]
    filter_join(others[..place], others[place..], input => input.at == cycle)
    if last.at == cycle { filter_none(others[place..], input => input.at == cycle) }
  }
}

proof fn agree_by_cycles(a: [Input], b: [Input]) {
  require is_in_order(a), is_in_order(b)
  require every cycle: Int { on_cycle(a, cycle) == on_cycle(b, cycle) }
  claim a == b

  // Each list has the other's first input, so they start with the same one.
  if a.size > 0 {
    prove on_cycle(a, a[0].at) == [a[0]] + on_cycle(a[1..], a[0].at)
    prove b.has(a[0])
  }

  if b.size > 0 { prove on_cycle(a, b[0].at).has(b[0]) }

  if a.size > 0 { agree_by_cycles(a[1..], b[1..]) }
}

// Sorting any part of a list first makes no difference to how the whole is sorted.
proof fn sorting_a_part(before: [Input], middle: [Input], after: [Input]) {
  claim by_time(before + by_time(middle) + after) == by_time(before + middle + after)

  presorted = before + by_time(middle) + after
  whole = before + middle + after
  prove every cycle: Int {
    on_cycle(by_time(presorted), cycle) == on_cycle(by_time(whole), cycle)
  } by {
    // Sorting doesn't change what's on any one cycle.
    sorting_keeps_each_cycle(middle, cycle)
    sorting_keeps_each_cycle(whole, cycle)
    on_cycle_of_parts(before, by_time(middle), after, cycle)
    on_cycle_of_parts(before, middle, after, cycle)
  }

  agree_by_cycles(by_time(presorted), by_time(whole))
}

proof fn earliest_comes_first(before: [Input], earliest: Input, after: [Input]) {
  require every input in before { input.at > earliest.at }
  require every input in after { input.at >= earliest.at }
  claim by_time(before + [earliest] + after) == [earliest] + by_time(before + after)

  if after.size > 0 {
    earliest_comes_first(before, earliest, after[..after.size - 1])
  } else {
    sources_are_right(before)
  }
}

// The inputs that are left once one has been read from this batch.
spec fn without_next(batches: [Batch], index: Int) -> [Input] {
  require 0 <= index < batches.size

  joined(batches[..index]) + batches[index].unread()[1..] + joined(batches[index + 1..])
}

// The first batch with the earliest input has the one that's read next.
proof fn next_of_batches(batches: [Batch], index: Int) {
  require 0 <= index < batches.size
  require every batch in batches { is_in_order(batch.inputs) }
  require every i, batch in batches { batch.next().at >= batches[index].next().at + Int(i < index) }

  spec earliest = batches[index].next()
  spec before = joined(batches[..index])
  spec after = batches[index].unread()[1..] + joined(batches[index + 1..])
  claim by_time(joined(batches)) == [earliest] + by_time(without_next(batches, index))

  // Older batches have no input that ties with it.
  none_before(batches[..index], earliest.at + 1)
  earliest_comes_first(before, earliest, after)
}

proof fn none_before(batches: [Batch], cycle: Int) {
  require every batch in batches { is_in_order(batch.inputs) and batch.next().at >= cycle }
  claim every input in joined(batches) { input.at >= cycle }

  if batches.size > 0 { none_before(batches[..batches.size - 1], cycle) }
}

proof fn size_of_joined(batches: [Batch]) {
  claim joined(batches).size == batches.sum(batch => batch.unread().size)

  if batches.size > 0 { size_of_joined(batches[..batches.size - 1]) }
}

// Adding inputs makes none up, and those that come after all the others just go at the end.
pub proof fn what_was_added(before: Inbox, after: Inbox, inputs: [Input], channel: u8) {
  require has_added(before, after, inputs)

  spec given = before.unread(channel) + inputs.filter(input => input.channel == channel)
  claim every input in after.unread(channel) {
    before.unread(channel).has(input) or inputs.has(input)
  }

  claim if is_in_order(given) { after.unread(channel) == given }

  stable_sort_is_by_time(after.unread(channel), given)
  sources_are_right(given)
}
