// Values that the tests of several modules share.
import ./policy { ValueClass }

pub fn usual_class() -> ValueClass {
  ValueClass {
    name: "usual",
    min_value: 0,
    tolerance: 2,
    small_limit: 5,
    interval_days: 40,
    shortest_days: 7,
    sales_limit: 100,
    pick_limit: 2,
  }
}
