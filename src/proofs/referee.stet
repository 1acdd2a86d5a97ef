// What follows from the rules of a fair move.
part of referee

proof fn keeps_stock(plan: Yard, before: Layout, step: Step) {
  require is_stocked(plan, before), is_fair(plan, before, step)
  claim is_stocked(plan, step.after)

  (source, target) = (step.move.source, step.move.target)
  prove step.after
    == before.with_item_at(source, step.after[source]).with_item_at(target, step.after[target])
  prove every id in 0..plan.kinds.size { count_in(step.after, id) == count_in(before, id) }
}
