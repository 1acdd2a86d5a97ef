// What follows from the rules of a fair move.
part of referee

proof fn keeps_stock(plan: Yard, before: Layout, step: Step) {
  require is_stocked(plan, before), is_fair(plan, before, step)
  claim is_stocked(plan, step.after)

  (source, target) = (step.move.source, step.move.target)
  prove step.after
    == before.with_item_at(source, step.after[source]).with_item_at(target, step.after[target])
  prove every id in 0..plan.kinds.size { count_in(step.after, id) == count_in(before, id) }
}

// The same train goes back over the same tracks.
spec fn undoing(before: Layout, step: Step) -> Step {
  job: Job = match step.job {
    :run => :run
    :set_out => :pick_up
    :pick_up => :set_out
  }

  Step { move: step.move.undone(), job, cut: step.cut, via: step.via.reversed(), after: before }
}

proof fn undoing_is_fair(plan: Yard, before: Layout, step: Step) {
  require all_fit(plan, before), is_fair(plan, before, step)
  claim is_fair(plan, step.after, undoing(before, step))

  back = undoing(before, step)
  prove train_of(step.after, back) == train_of(before, step)

  prove moves_only_with_engine(step.after, back)
}
