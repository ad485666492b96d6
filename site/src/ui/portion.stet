// What's exported, which is the whole plan unless one repeat of a row is offered and chosen.
import ../geometry/bounds
import ../quilt { summarize }
import ../state/planning

var wants_one_repeat = false

pub live is_one_repeat = @wants_one_repeat and planning.outcome.one_repeat() is not none
pub live plan = if @is_one_repeat { planning.outcome.one_repeat() } else { planning.outcome.plan() }

pub live extent = if @is_one_repeat and @plan is some(plan) {
  bounds.of(plan.design.strokes)
} else {
  planning.extent
}

pub live summary = if @is_one_repeat and @plan is some(plan) {
  summarize(plan)
} else {
  planning.summary
}

pub fn choose(one_repeat: Bool) { @wants_one_repeat = one_repeat }
