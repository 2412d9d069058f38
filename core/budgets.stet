// The stack of open time budgets, and the record of how each one ended.

import ./clock { Cycle, Upcoming }

pub type Outcome =
  | met        // Its `end` finished by the deadline.
  | missed     // Its deadline came first, and its handler ran.
  | discarded  // It expired together with a budget around it, so its handler didn't run.
  | open       // It hadn't ended when the report was made.

// One use of a budget, as it's reported.
pub data Budget {
  outcome: Outcome,

  // The cycles that were left when it ended, or when the report was made if it's still open.
  slack: Int,

  // The address of the instruction that opened it, and how many budgets were around it.
  address: Size,
  depth: Size,
  opened: Cycle,

  // The deadline that the firmware asked for, and the one that it got.
  wanted: Int,
  deadline: Int,

  // The address of its `end`, or else of the instruction that was under way.
  last_address: Size,
}

pub data OpenBudget { address: Size, handler: u16, opened: Cycle, wanted: Int, deadline: Upcoming }

// This many budgets can be open at once.
pub const max_open = 256

// The outermost budget is first.
pub type Budgets { pub readonly stack: List<OpenBudget> = [] }
  claim @stack.size <= max_open
  // No budget ends later than any that's around it.
  claim every inner in 0..@stack.size {
    every outer in 0..inner { @stack[inner].deadline <= @stack[outer].deadline }
  }
  claim every inner in 0..@stack.size {
    every outer in 0..inner { @stack[outer].opened < @stack[inner].opened }
  }
  claim every budget in @stack { budget.deadline <= max(budget.wanted, budget.opened) }

pub fn Budgets.new() -> Budgets { Budgets {} }

pub fn Budgets.is_full(self) -> Bool { @stack.size == max_open }

// Returns the earliest deadline of any open budget.
pub fn Budgets.deadline(self) -> Upcoming? {
  claim (result is none) == @stack.is_empty()
  claim if result is some(earliest) {
    earliest == @stack[@stack.size - 1].deadline
      and every budget in @stack { earliest <= budget.deadline }
  }

  @stack.last()?.deadline
}

// Opens a budget inside all the others. If the deadline that it wants has passed, it expires now.
pub fn Budgets.open(edit self, address: Size, handler: u16, now: Cycle, wanted: Int) {
  require wanted <= now + clock.lap
  proved require not @is_full()
  proved require every budget in @stack { budget.opened < now }

  // The budgets around it are left as they were, and it gets all the time that they allow.
  spec asked = max(wanted, now)
  spec allowed = min(asked, (old self).deadline() else asked)
  claim @stack.size == old @stack.size + 1 and @stack[..old @stack.size] == old @stack
  claim @stack[old @stack.size].handler == handler and @stack[old @stack.size].deadline == allowed

  own = max(wanted, now)
  deadline = if @deadline() is some(outer) { min(own, outer) } else { own }
  @stack.push(OpenBudget { address, handler, opened: now, wanted, deadline })
}

// Ends the innermost budget, whose work is done. Returns none if there isn't one.
pub fn Budgets.close(edit self, now: Cycle, address: Size) -> Budget? {
  claim (result is none) == (old @stack).is_empty()
  claim @stack == (old @stack)[..max(old @stack.size - 1, 0)]
  claim if result is some(budget) {
    budget.outcome == :met and (old self).is_described(@stack.size, budget, now, address)
  }

  innermost = try @stack.pop()
  innermost.report(:met, @stack.size, now, address)
}

// Returns the depth of the outermost budget whose deadline is `now`.
pub fn Budgets.outermost_expired(self, now: Cycle) -> Size {
  require @deadline() == now
  claim @have_expired_from(result, now)

  var depth = @stack.size - 1
  while depth > 0 and @stack[depth - 1].deadline == now { depth -= 1 }
  depth
}

// Ends the expired budgets, from the depth `outermost` inward, and returns that one's handler.
pub fn Budgets.expire(
  edit self,
  outermost: Size,
  now: Cycle,
  address: Size,
  edit ended: List<Budget>,
) -> u16 {
  require outermost < @stack.size
  proved require @deadline() == now and @have_expired_from(outermost, now)

  // Exactly the budgets that still have time stay open, and the first of the others is handled.
  claim @stack.size == outermost and @stack == (old @stack)[..outermost]
  claim every depth, budget in old @stack { (depth < @stack.size) == (budget.deadline > now) }
  claim result == (old @stack)[@stack.size].handler
  claim (old ended).is_prefix_of(ended)
    and (old self).is_expiry(@stack.size, ended[old ended.size..], now, address)
  claim every opening: Opening {
    @count(ended, opening) == (old self).count(old ended, opening)
  }

  for depth in reverse outermost..@stack.size {
    invariant every opening: Opening {
      ended.count(it => it.opening() == opening)
        == (old ended).count(it => it.opening() == opening)
          + @stack[depth..].count(it => it.opening() == opening)
    }

    outcome: Outcome = if depth == outermost { :missed } else { :discarded }
    ended.push(@stack[depth].report(outcome, depth, now, address))
  }

  handler = @stack[outermost].handler
  @stack.truncate(outermost)
  handler
}

pub fn Budgets.report_open(self, now: Cycle, address: Size) -> List<Budget> {
  claim @is_snapshot(result, now, address)

  List.filled_by(@stack.size, depth => @stack[depth].report(:open, depth, now, address))
}

fn OpenBudget.report(
  self,
  outcome: Outcome,
  depth: Size,
  now: Cycle,
  last_address: Size,
) -> Budget {
  Budget {
    outcome,
    slack: @deadline - now,
    address: @address,
    depth,
    opened: @opened,
    wanted: @wanted,
    deadline: @deadline,
    last_address,
  }
}

// The budgets from this depth inward have run out of time, and those around them haven't.
spec fn Budgets.have_expired_from(self, outermost: Int, now: Int) -> Bool {
  0 <= outermost < @stack.size
    and every depth, budget in @stack { (depth < outermost) == (budget.deadline > now) }
}

// The budget is a true report of the one that's open at this depth.
pub spec fn Budgets.is_described(self, depth: Int, budget: Budget, now: Int, address: Int) -> Bool {
  0 <= depth < @stack.size
    and budget.depth == depth
    and budget.address == @stack[depth].address
    and budget.opened == @stack[depth].opened
    and budget.wanted == @stack[depth].wanted
    and budget.deadline == @stack[depth].deadline
    and budget.slack == budget.deadline - now
    and budget.last_address == address
}

// Each budget from the depth `kept` inward is reported once, starting with the innermost. The
// outermost of them is missed, and the others are discarded.
pub spec fn Budgets.is_expiry(self, kept: Int, reports: [Budget], now: Int, address: Int) -> Bool {
  reports.size == @stack.size - kept and every i, budget in reports {
    @is_described(@stack.size - 1 - i, budget, now, address)
      and if budget.depth == kept {
        budget.outcome is :missed
      } else {
        budget.outcome is :discarded
      }
  }
}

// Each open budget is reported once, starting with the outermost.
pub spec fn Budgets.is_snapshot(self, reports: [Budget], now: Int, address: Int) -> Bool {
  reports.size == @stack.size and every depth, budget in reports {
    budget.outcome is :open and @is_described(depth, budget, now, address)
  }
}

// Where and when a budget was opened, and the deadline that it asked for.
pub spec data Opening { address: Int, opened: Int, wanted: Int }

spec fn Budget.opening(self) -> Opening {
  Opening { address: @address, opened: @opened, wanted: @wanted }
}

spec fn OpenBudget.opening(self) -> Opening {
  Opening { address: @address, opened: @opened, wanted: @wanted }
}

// How many budgets, of these and of those that have ended, were opened in this way.
pub spec fn Budgets.count(self, ended: [Budget], opening: Opening) -> Int {
  ended.count(it => it.opening() == opening) + @stack.count(it => it.opening() == opening)
}
