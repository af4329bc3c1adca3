import ./tests/samples { usual_class }

fn class_from(min_value: UnitValue, name: Str) -> ValueClass {
  ValueClass { ..usual_class(), name, min_value }
}

test "an item gets the highest class that its value reaches" {
  policy = Policy.new([class_from(10, "B"), class_from(100, "A"), class_from(0, "C")])
  expect policy.class_of(0).name == "C"
  expect policy.class_of(9.99).name == "C"
  expect policy.class_of(10).name == "B"
  expect policy.class_of(5000).name == "A"
}

test "every value has to have exactly one class" {
  expect Policy.new([]) fails :no_class_from_zero
  expect Policy.new([class_from(0.01, "C")]) fails :no_class_from_zero
  expect Policy.new([
    class_from(0, "C"),
    class_from(5, "B"),
    class_from(5, "A"),
  ]) fails :same_min_value(5)
}

test "each strike after the first halves the interval, down to the shortest" {
  class = usual_class()
  expect class.interval(0) == 40 and class.interval(1) == 40
  expect class.interval(2) == 20 and class.interval(3) == 10
  expect class.interval(4) == 7 and class.interval(1000) == 7
  expect ValueClass { ..class, interval_days: 36_500, shortest_days: 1 }.interval(1000) == 1
}
