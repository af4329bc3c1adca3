// What the planners supply: tolerances and counting intervals, by the value of an item.
pub module

import csv { Csv }
import ./rules/rulebook

pub type Money = Decimal(2)
pub type UnitValue = Money where 0 <= it

// These bounds are far above any real figure. They keep a store's totals within an Int, and catch a
// barcode that was scanned into a quantity.
pub type Units = Int where 0 <= it <= 1_000_000_000
pub type PositiveUnits = Int where 1 <= it <= 1_000_000_000
pub type Days = Int where 1 <= it <= 36_500

// The rules for items whose unit value is at least `min_value`, up to where the next class starts.
pub data ValueClass is Csv {
  name: Text,
  min_value: UnitValue,
  tolerance: Units,    // A difference of more units than this is large.
  small_limit: Units,  // Small adjustments escalate when their total passes this.
  interval_days: Days,
  shortest_days: Days,         // A repeat offender's interval is never cut below this.
  sales_limit: PositiveUnits,  // A count is due once this many units were sold since the last one.
  pick_limit: PositiveUnits,   // A count is due after this many failed picks.
} where shortest_days <= interval_days, "shortest_days can't be more than interval_days"

// A strike is a count that found the book wrong. One may be bad luck, and each further one halves
// the interval.
pub fn ValueClass.interval(self, strikes: Size) -> Days {
  claim result == rulebook.interval_days(self, strikes)
  claim @shortest_days <= result <= @interval_days
  claim if strikes <= 1 { result == @interval_days }
  claim if strikes >= 2 { result < @interval_days or result == @shortest_days }

  // Sixteen halvings take any number of Days to nothing.
  halvings = (strikes - 1).clamp(0, 16)
  max(@interval_days >> halvings, @shortest_days)
}

pub proof fn more_strikes_never_lengthen(class: ValueClass, fewer: Size, more: Size) {
  require fewer <= more

  claim class.interval(more) <= class.interval(fewer)
}

pub type Policy { pub readonly classes: List<ValueClass> }
  claim @classes.any(class => class.min_value == 0)

pub type PolicyError = no_class_from_zero | same_min_value(UnitValue)

PolicyError is Shown {
  fn text(self) -> Text {
    match self {
      :no_class_from_zero => "one class needs a min_value of 0, so that every item has a class"
      :same_min_value(value) => "two classes have a min_value of {value}"
    }
  }
}

// The classes may come in any order.
pub fn Policy.new(take classes: List<ValueClass>) -> Policy fails PolicyError {
  // The planners' classes are kept as given, and refused only if some value would have none or two.
  claim if succeeds { result.classes == old classes }
  claim succeeds
    == ((old classes).any(class => class.min_value == 0) and every class in old classes {
      (old classes).count(other => other.min_value == class.min_value) == 1
    })

  if not classes.any(class => class.min_value == 0) { fail PolicyError.no_class_from_zero }
  for class in classes {
    if classes.count(other => other.min_value == class.min_value) > 1 {
      fail PolicyError.same_min_value(class.min_value)
    }
  }

  Policy { classes }
}

// Whether this is the highest class that the value reaches.
pub spec fn Policy.is_class_of(self, value: UnitValue, chosen: ValueClass) -> Bool {
  @classes.has(chosen) and chosen.min_value <= value and every class in @classes {
    class.min_value <= chosen.min_value or class.min_value > value
  }
}

pub fn Policy.class_of(self, value: UnitValue) -> ValueClass {
  claim @is_class_of(value, result)

  reached = @classes.filter(class => class.min_value <= value)
  reached.max_by(class => class.min_value) else panic("every policy has a class from 0")
}
