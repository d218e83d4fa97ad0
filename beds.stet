// Simulates anonymous demand for hospital beds, to show why people wait while beds look free.

import ./src/hospital
import ./src/plan { OutOfRange, Plan }
import ./src/report { Report }
import ./src/starts { BadStart }

// Runs the plan, from a hospital whose beds are clean and empty, apart from those that patients
// start in. The same plan always gives the same report.
export fn simulate(plan: Plan) -> Report fails OutOfRange | BadStart {
  claim succeeds == (plan.is_valid() and starts.are_valid(plan, plan.arrivals.size))
  claim (fails OutOfRange) == not plan.is_valid()
  claim if succeeds { result.accounts_for(plan) }
  claim if succeeds { report.has_no_wait_for_starters(result.journeys, plan) }

  // A refusal gives a range that could be met, and a number that's outside it.
  claim if fails OutOfRange { value, low, high, .. } { low <= high and not low <= value <= high }

  // A refused start is the first in the plan that can't be made.
  claim if fails BadStart { arrival, .. } {
    starts.are_valid(plan, arrival) and not starts.is_valid(plan, arrival)
  }

  plan.validate()
  starts.validate(plan)
  hospital.run(plan)
}
