// The library's entry point. A Journal gathers the records of any number of stores, in any order,
// and reviews them as of one moment.
import ./events { Event }
import ./outlook { Outlook, ReviewTime }
import ./people { Appointment }
import ./policy { Policy, UnitValue }
import ./stock { Stock }

pub type Journal {
  policy: Policy,
  now: ReviewTime,
  unit_values: Map<Text, UnitValue> = Map(),
  managers: Map<Text, List<Appointment>> = Map(),        // By store.
  histories: Map<Text, Map<Text, List<Event>>> = Map(),  // By store, and then by item.

  // How many events were left out because they came after the moment of the review.
  pub readonly later_events: Size = 0,
}

pub type ItemError = unknown(Text) | listed_twice(Text)

ItemError is Shown {
  fn text(self) -> Text {
    match self {
      :unknown(item) => "item {item} isn't in the list of items"
      :listed_twice(item) => "item {item} is listed twice"
    }
  }
}

// One item in one store.
pub data Figure { store: Text, item: Text, unit_value: UnitValue, stock: Stock, outlook: Outlook }

// The figures are in order of store, and then of item.
pub data Review { now: ReviewTime, figures: List<Figure> }

pub fn Journal.new(take policy: Policy, now: ReviewTime) -> Journal { Journal { policy, now } }

pub fn Journal.add_item(edit self, item: Str, unit_value: UnitValue) {
  if @unit_values.has(item) { fail ItemError.listed_twice(item) }
  @unit_values[item] = unit_value
}

pub fn Journal.appoint(edit self, store: Str, take appointment: Appointment) {
  @managers.get_or_insert(store, []).push(appointment)
}

// The item has to be added first.
pub fn Journal.record(edit self, store: Str, item: Str, take event: Event) {
  if not @unit_values.has(item) { fail ItemError.unknown(item) }
  if event.at > @now {
    @later_events += 1
    return
  }

  @histories.get_or_insert(store, Map()).get_or_insert(item, []).push(event)
}

pub fn Journal.review(self) -> Review {
  var figures = List<Figure>()
  for store, histories in @histories {
    managers = @managers.get(store) else []
    for item, history in histories { figures.push(@figure(store, item, managers, history)) }
  }

  figures.sort_by(figure => (figure.store[..], figure.item[..]))
  Review { now: @now, figures }
}

fn Journal.figure(
  self,
  store: Str,
  item: Str,
  managers: [Appointment],
  history: [Event],
) -> Figure {
  unit_value = @unit_values.get(item) else panic("only a known item has a history")
  replayed = stock.replay(@policy.class_of(unit_value), managers, history)
  Figure { store, item, unit_value, outlook: outlook.assess(replayed, @now), stock: replayed }
}
