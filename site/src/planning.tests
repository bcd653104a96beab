// What the tests of the plan share.
import ./notation
import ./order { Order }
import ./plan

// Returns the order after its plan, and checks that planning again finds nothing to change.
pub fn planned(order: Order) -> Order {
  after = plan.plan_for(order) else panic("the figures can be right")
  expect plan.plan_for(after) == after
  after
}

pub fn figures(order: Order) -> List<Text> {
  order.workshop.map(it => notation.written(it.callout(), :mm))
}
