// What a report's budgets show about how they were nested. These are definitions for claims, and
// are never compiled.
//
// They take budgets in the order that they end, so one budget is around another if it comes later
// in the list and was opened earlier. That doesn't rely on the depths that are reported.

import ./budgets { Budget, OpenBudget }

// No budget's deadline is later than it asked for, or than that of any budget around it.
pub spec fn never_extends(budgets: [Budget]) -> Bool {
  every i, outer in budgets {
    outer.deadline <= max(outer.wanted, outer.opened) and every j in 0..i {
      if outer.opened < budgets[j].opened { budgets[j].deadline <= outer.deadline }
    }
  }
}

// A budget is only missed if all those around it still have time, and is only discarded together
// with the one around it.
pub spec fn outermost_is_missed(budgets: [Budget]) -> Bool {
  discards_go_outward(budgets) and every i, outer in budgets {
    every j in 0..i {
      if outer.opened < budgets[j].opened and budgets[j].outcome is :missed {
        budgets[j].deadline < outer.deadline
      }
    }
  }
}

// A discarded budget is followed by the one around it, which expired on the same cycle. So each run
// of them ends with a missed one.
pub spec fn discards_go_outward(budgets: [Budget]) -> Bool {
  every i, inner in budgets {
    if inner.outcome is :discarded {
      i + 1 < budgets.size
        and budgets[i + 1].outcome is :discarded | :missed
        and budgets[i + 1].opened < inner.opened
        and budgets[i + 1].depth == inner.depth - 1
        and budgets[i + 1].deadline == inner.deadline
    }
  }
}

// Opening a budget takes a cycle, so the cycle that it was opened on tells it from any other.
pub spec fn are_distinct(budgets: [Budget]) -> Bool {
  every i in 0..budgets.size {
    every j in 0..i { budgets[j].opened != budgets[i].opened }
  }
}

// This is what has to hold partway through a run, for its report to keep the rules above.
pub spec fn is_well_nested(ended: [Budget], stack: [OpenBudget]) -> Bool {
  discards_go_outward(ended) and every i, budget in ended {
    budget.deadline <= max(budget.wanted, budget.opened)
      and (every j in 0..i { can_end_before(ended[j], budget.opened, budget.deadline) })
      and every open in stack { can_end_before(budget, open.opened, open.deadline) }
  }
}

// Whether a budget can have ended before another one, which has this start and deadline.
spec fn can_end_before(budget: Budget, opened: Int, deadline: Int) -> Bool {
  budget.opened < opened
    or (budget.opened > opened
      and if budget.outcome is :missed {
        budget.deadline < deadline
      } else {
        budget.deadline <= deadline
      })
}
