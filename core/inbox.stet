// The inputs that firmware hasn't read yet, including those that haven't arrived.

import ./clock { Cycle }

pub data Input { at: Cycle, channel: u8, value: u32 }

const channel_count = 256

type Queue { inputs: List<Input> = [], first_unread: Size = 0 } where first_unread <= inputs.size

pub type Inbox { queues: List<Queue> } where queues.size == channel_count
  claim every channel in 0..channel_count { is_in_order(@unread(channel)) }

// A channel's inputs, in the order that they'll be read.
pub spec fn Inbox.unread(self, channel: Int) -> [Input] {
  if 0 <= channel < @queues.size { @queues[channel].unread() } else { [] }
}

spec fn Queue.unread(self) -> [Input] { @inputs[@first_unread..] }

pub spec fn is_in_order(inputs: [Input]) -> Bool {
  every later in 0..inputs.size {
    every earlier in 0..later { inputs[earlier].at <= inputs[later].at }
  }
}

// Each channel has what it had and its share of the inputs, once each and in order of time. Those
// for the same cycle are in the order that they were given.
pub spec fn has_added(before: Inbox, after: Inbox, inputs: [Input]) -> Bool {
  every channel in 0..channel_count {
    given = before.unread(channel) + inputs.filter(input => input.channel == channel)
    is_stable_sort(after.unread(channel), given)
  }
}

spec fn is_stable_sort(sorted: [Input], given: [Input]) -> Bool {
  opaque
  is_in_order(sorted) and keeps_ties(sorted, given, (a, b) => a.at < b.at)
}

proof fn needs_no_sort(inputs: [Input]) {
  claim is_stable_sort(inputs, inputs) == is_in_order(inputs)
}

pub fn Inbox.new() -> Inbox {
  claim every channel in 0..channel_count { result.unread(channel).is_empty() }

  Inbox { queues: List.filled(channel_count, Queue {}) }
}

pub fn Inbox.add(edit self, inputs: [Input]) {
  claim has_added(old self, self, inputs)

  // Inputs usually come in order, so only a channel whose inputs didn't is sorted.
  var disordered = Set<u8>()
  for done, input in inputs {
    invariant every channel in 0..channel_count {
      @unread(channel)
        == (old self).unread(channel) + inputs[..done].filter(input => input.channel == channel)
    }

    invariant every channel in 0..channel_count {
      disordered.has(u8(channel)) or is_in_order(@unread(channel))
    }

    edit queue = @queues[input.channel]
    if queue.inputs.last() is some(latest) and latest.at > input.at {
      disordered.add(input.channel)
    }

    queue.inputs.push(input)
  }

  spec unsorted = self
  prove every channel in 0..channel_count {
    disordered.has(u8(channel)) or is_stable_sort(@unread(channel), @unread(channel))
  } by {
    needs_no_sort(@unread(channel))
  }

  for channel in disordered {
    invariant every other in 0..channel_count {
      if _rest.has(u8(other)) {
        @unread(other) == unsorted.unread(other)
      } else {
        is_stable_sort(@unread(other), unsorted.unread(other))
      }
    }

    @queues[channel].sort()
  }
}

fn Queue.sort(edit self) {
  claim is_stable_sort(@unread(), (old self).unread())

  @inputs[@first_unread..].sort_by_int(input => input.at)
}

// Returns the channel's earliest unread input, whether or not it has arrived.
pub fn Inbox.next(self, channel: u8) -> Input? {
  claim result == @unread(channel).first()
  claim if result is some(earliest) {
    every input in @unread(channel) { earliest.at <= input.at }
  }

  queue = @queues[channel]
  queue.inputs.get(queue.first_unread)
}

// Removes and returns what `next` would return.
pub fn Inbox.remove_next(edit self, channel: u8) -> Input? {
  claim result == (old self).next(channel)
  claim every other in 0..channel_count {
    if other == channel and result is some(input) {
      [input] + @unread(other) == (old self).unread(other)
    } else {
      @unread(other) == (old self).unread(other)
    }
  }

  input = try @next(channel)
  @queues[channel].skip_one()
  input
}

fn Queue.skip_one(edit self) {
  require @first_unread < @inputs.size

  @first_unread += 1

  // Waiting until half have been read makes this take constant time for each input.
  if @first_unread * 2 >= @inputs.size {
    @inputs.remove_range(0, @first_unread)
    @first_unread = 0
  }
}
