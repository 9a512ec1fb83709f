// Why the spreading of water and power finds just what the rules supply.
part of supply

proof fn stopping_less_supplies_more(plan: Plan, closed: [Int], fewer: [Int], stopped: [Int]) {
  require every id in fewer { stopped.has(id) }
  claim every id in 0..plan.conduits.size {
    if is_supplied(plan, closed, stopped, id) { is_supplied(plan, closed, fewer, id) }
  }
}
