// The inputs that firmware hasn't read yet, including those that haven't arrived.

import ./clock { Cycle }

pub data Input { at: Cycle, channel: u8, value: u32 }

const channel_count = 256

// The inputs from `first_unread` on are in order of time, and then in the order they were added.
type Queue { inputs: List<Input> = [], first_unread: Size = 0 } where first_unread <= inputs.size

pub type Inbox { queues: List<Queue> } where queues.size == channel_count

pub fn Inbox.new() -> Inbox { Inbox { queues: List.filled(channel_count, Queue {}) } }

pub fn Inbox.add(edit self, inputs: [Input]) {
  // Inputs usually come in order, so only a channel whose inputs didn't is sorted.
  var disordered = Set<u8>()
  for input in inputs {
    edit queue = @queues[input.channel]
    if queue.inputs.last() is some(latest) and latest.at > input.at {
      disordered.add(input.channel)
    }

    queue.inputs.push(input)
  }

  for channel in disordered {
    edit queue = @queues[channel]
    queue.inputs[queue.first_unread..].sort_by_int(input => input.at)
  }
}

// Returns the channel's earliest unread input, whether or not it has arrived.
pub fn Inbox.next(self, channel: u8) -> Input? {
  queue = @queues[channel]
  queue.inputs.get(queue.first_unread)
}

// Removes and returns what `next` would return.
pub fn Inbox.remove_next(edit self, channel: u8) -> Input? {
  claim result == (old self).next(channel)

  input = try @next(channel)
  @queues[channel].skip_one()
  input
}

fn Queue.skip_one(edit self) {
  require @first_unread < @inputs.size

  @first_unread += 1

  // Waiting until half have been read makes this take constant time for each input.
  if @first_unread * 2 >= @inputs.size {
    @inputs.remove_range(0, @first_unread)
    @first_unread = 0
  }
}
