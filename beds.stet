// Simulates anonymous demand for hospital beds, to show why people wait while beds look free.

import ./src/plan { OutOfRange, Plan }

// Fails with the first number in the plan that's out of range.
export fn validate(plan: Plan) fails OutOfRange { plan.validate() }
