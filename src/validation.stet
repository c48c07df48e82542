// Refuses a plan whose parts don't fit together.

import ./plan { Plan }

// Why a plan was refused. Each number is an index into one of its lists.
pub type BadPlan = unknown_junction(stretch: Size) | no_length(stretch: Size)

pub BadPlan is Shown {
  fn text(self) -> Text {
    match self {
      :unknown_junction(stretch) => "stretch {stretch} names a junction that isn't in the plan"
      :no_length(stretch) => "stretch {stretch} ends where it begins"
    }
  }
}

pub fn validate(plan: Plan) fails BadPlan { validate_stretches(plan) }

fn validate_stretches(plan: Plan) fails BadPlan {
  for index, stretch in plan.stretches {
    from = plan.junctions.get(stretch.from) else fail :unknown_junction(index)
    to = plan.junctions.get(stretch.to) else fail :unknown_junction(index)
    if from == to { fail :no_length(index) }
  }
}
