// The inputs that firmware hasn't read yet, including those that haven't arrived.

part inbox_lemmas

import ./clock { Cycle }

pub data Input { at: Cycle, channel: u8, value: u32 }

const channel_count = 256

// Some inputs in order of time, of which at least one hasn't been read.
type Batch { inputs: List<Input>, first_unread: Size = 0 } where first_unread < inputs.size
  claim is_in_order(@inputs)

// One channel's inputs, with the oldest batch first. They aren't kept in one list, since an input
// could then only be added by moving all those that are due after it.
type Queue { batches: List<Batch> = [] }

pub type Inbox { queues: List<Queue> } where queues.size == channel_count
  claim every channel in 0..channel_count { is_in_order(@unread(channel)) }

// A channel's inputs, in the order that they'll be read.
pub spec fn Inbox.unread(self, channel: Int) -> [Input] {
  if 0 <= channel < @queues.size { @queues[channel].unread() } else { [] }
}

spec fn Queue.unread(self) -> [Input] { by_time(joined(@batches)) }

spec fn joined(batches: [Batch]) -> [Input] { batches.flat_map(batch => batch.unread()) }

fn Batch.unread(self) -> [Input] { @inputs[@first_unread..] }

fn Batch.next(self) -> Input { @inputs[@first_unread] }

pub spec fn is_in_order(inputs: [Input]) -> Bool {
  every later in 0..inputs.size {
    every earlier in 0..later { inputs[earlier].at <= inputs[later].at }
  }
}

// Each channel has what it had and its share of the inputs, once each and in order of time. Those
// for the same cycle are in the order that they were given.
pub spec fn has_added(before: Inbox, after: Inbox, inputs: [Input]) -> Bool {
  every channel in 0..channel_count {
    is_stable_sort(after.unread(channel), before.unread_with(inputs, channel))
  }
}

spec fn Inbox.unread_with(self, inputs: [Input], channel: Int) -> [Input] {
  @unread(channel) + inputs.filter(input => input.channel == channel)
}

spec fn is_stable_sort(sorted: [Input], given: [Input]) -> Bool {
  opaque
  is_in_order(sorted) and keeps_ties(sorted, given, (a, b) => a.at < b.at)
}

pub fn Inbox.new() -> Inbox {
  claim every channel in 0..channel_count { result.unread(channel).is_empty() }

  Inbox { queues: List.filled(channel_count, Queue {}) }
}

pub fn Inbox.add(edit self, inputs: [Input]) {
  claim has_added(old self, self, inputs)

  prove every channel in 0..channel_count { by_time(@unread(channel)) == @unread(channel) } by {
    sorting_a_part([], joined(@queues[channel].batches), [])
  }

  shares = inputs.group_by(input => input.channel)
  for channel, share in shares {
    invariant every other in 0..channel_count {
      if _rest.has(u8(other)) {
        @unread(other) == (old self).unread(other)
      } else {
        @unread(other) == by_time((old self).unread_with(inputs, other))
      }
    }

    @queues[channel].add(share)
  }

  prove every channel in 0..channel_count {
    is_stable_sort(@unread(channel), (old self).unread_with(inputs, channel))
  } by {
    by_time_is_stable((old self).unread_with(inputs, channel))
  }
}

// The new batch takes in the latest ones, until the one before it is more than twice its size. So
// the number of batches, and the work for each input, only grow as the log of how many are waiting.
fn Queue.add(edit self, take inputs: List<Input>) {
  require not inputs.is_empty()
  claim @unread() == by_time((old self).unread() + old inputs)

  while @batches.last() is some(latest) and latest.unread().size <= 2 * inputs.size {
    invariant joined(@batches) + inputs == joined(old @batches) + old inputs

    inputs = latest.unread() + inputs
    @batches.pop()
  }

  spec unsorted = inputs
  inputs.sort_by_int(input => input.at)
  proof stable_sort_is_by_time(inputs, unsorted)
  proof sorting_a_part(joined(@batches), unsorted, [])
  proof sorting_a_part([], joined(old @batches), old inputs)
  @batches.push(Batch { inputs })
}

// Returns the channel's earliest unread input, whether or not it has arrived.
pub fn Inbox.next(self, channel: u8) -> Input? {
  claim result == @unread(channel).first()
  claim if result is some(earliest) {
    every input in @unread(channel) { earliest.at <= input.at }
  }

  queue = @queues[channel]
  queue.batches[try queue.find_next()].next()
}

pub fn Inbox.count_unread(self, channel: u8) -> Int {
  proved require @unread(channel).size <= 1 << 32
  claim result == @unread(channel).size

  proof size_of_joined(@queues[channel].batches)
  @queues[channel].batches.sum(batch => batch.unread().size)
}

// Removes and returns what `next` would return.
pub fn Inbox.remove_next(edit self, channel: u8) -> Input? {
  claim result == (old self).next(channel)
  claim every other in 0..channel_count {
    if other == channel and result is some(input) {
      [input] + @unread(other) == (old self).unread(other)
    } else {
      @unread(other) == (old self).unread(other)
    }
  }

  @queues[channel].remove_next()
}

// Returns which batch has the earliest input. In a tie that's the oldest, which was given first.
fn Queue.find_next(self) -> Int? {
  claim (result is none) == @unread().is_empty()
  claim if result is some(index) {
    0 <= index < @batches.size
      and @unread() == [@batches[index].next()] + by_time(without_next(@batches, index))
  }

  index = try @batches.find_min_by(batch => batch.next().at)
  proof next_of_batches(@batches, index)
  index
}

fn Queue.remove_next(edit self) -> Input? {
  claim result == (old self).unread().first()
  claim if result is some(input) {
    [input] + @unread() == (old self).unread()
  } else {
    @unread() == (old self).unread()
  }

  index = try @find_next()
  input = @batches[index].next()
  if @batches[index].unread().size == 1 {
    @batches.remove(index)
  } else {
    @batches[index].first_unread += 1
    prove @batches == (old @batches)[..index] + [@batches[index]] + (old @batches)[index + 1..]
  }

  input
}
