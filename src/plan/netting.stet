// How much of a part to order and when, once its need on every date is known.
import ../common/days { Day }
import ../common/demand { Part }
import ../common/lots { LotSize, Quantity, is_smallest_order, order_quantity }
import ../common/mistakes { BadPart }

// All that's needed of a part on one date, which may be too much.
pub data Need { due: Day, quantity: i128 } where quantity >= 0

// What happens to a part on one date. `stock` is what's on hand just before it.
pub data Step { due: Day, needed: Quantity, stock: Quantity, ordered: Quantity, order_by: Day? }

pub data Item { part: Part, stock: Quantity, lot: LotSize, lead: Quantity }

pub spec fn total_needed(steps: [Step]) -> Int { steps.sum(step => step.needed) }

pub spec fn total_ordered(steps: [Step]) -> Int { steps.sum(step => step.ordered) }

// Whether the step meets the need from this stock with the smallest order, placed in time.
spec fn Step.meets(self, need: Need, item: Item, stock: Int) -> Bool {
  @due == need.due
    and @needed == need.quantity
    and @stock == stock
    and is_smallest_order(@ordered, @needed, stock, item.lot)
    and if @order_by is some(day) {
      @ordered > 0 and day + item.lead == @due
    } else {
      @ordered == 0
    }
}

// Returns a step for each of the needs, which are in order of date.
pub fn steps_for(item: Item, needs: [Need]) -> List<Step> {
  claim if succeeds {
    result.size == needs.size and every at, step in result {
      step.meets(
        needs[at],
        item,
        item.stock + total_ordered(result[..at]) - total_needed(result[..at]),
      )
    }
  }

  // Nothing is late or early: what has arrived by each date covers all the needs so far, and one
  // lot fewer wouldn't. By the last date, that's the order that the list would give.
  claim if succeeds {
    every count in 0..=result.size {
      is_smallest_order(
        total_ordered(result[..count]),
        total_needed(result[..count]),
        item.stock,
        item.lot,
      )
    }
  }

  // Only one date's step can be refused, and never a sum over dates.
  claim if fails { step_for failed _ }

  var steps = List<Step>(), stock = item.stock
  steps.reserve_exact(needs.size)
  for done, need in needs {
    invariant steps.size == done
      and stock == item.stock + total_ordered(steps) - total_needed(steps)

    step = step_for(item, stock, need)
    stock = step.ordered - (step.needed - stock)
    steps.push(step)
  }

  steps
}

inline fn step_for(item: Item, stock: Quantity, need: Need) -> Step {
  spec is_too_large =
    need.quantity > min(Int.max_value(), stock + Int.max_value() / item.lot * item.lot)
  claim if succeeds { result.meets(need, item, stock) }
  claim if is_too_large {
    fails BadPart.too_large(named) and named == item.part
  } else if need.quantity > stock and item.lead > need.due {
    fails BadPart.too_early(named) and named == item.part
  } else {
    succeeds
  }

  needed = Int.of(need.quantity) else fail BadPart.too_large(item.part)
  ordered = order_quantity(needed, stock, item.lot) else fail BadPart.too_large(item.part)
  step = Step { due: need.due, needed, stock, ordered, order_by: none }
  if ordered == 0 { return step }
  order_by = Day.of(need.due - item.lead) else fail BadPart.too_early(item.part)
  Step { ..step, order_by }
}
