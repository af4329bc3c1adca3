// The library's entry point. A Journal gathers the records of any number of stores, in any order,
// and reviews them as of one moment.
pub module

import ./events { Event }
import ./rules/laws
import ./outlook { Outlook, ReviewTime }
import ./people { Appointment }
import ./policy { Policy, UnitValue }
import ./rules/rulebook
import ./stock { Stock }

pub type Journal {
  policy: Policy,
  now: ReviewTime,
  unit_values: Map<Text, UnitValue> = Map(),
  managers: Map<Text, List<Appointment>> = Map(),        // By store.
  histories: Map<Text, Map<Text, List<Event>>> = Map(),  // By store, and then by item.

  // How many events were left out because they came after the moment of the review.
  pub readonly later_events: Size = 0,
}
  claim every _, items in @histories {
    every _, history in items { not history.is_empty() }
  }

pub spec fn Journal.records_of(self, store: Str, item: Str) -> [Event] {
  items = @histories.get(store) else return []
  items.get(item) else []
}

pub spec fn Journal.has_records(self, store: Str, item: Str) -> Bool {
  not @records_of(store, item).is_empty()
}

pub spec fn Journal.managers_of(self, store: Str) -> [Appointment] { @managers.get(store) else [] }

// The figure is what its own records make it, under its item's class and its store's managers.
pub spec fn Journal.accounts_for(self, figure: Figure) -> Bool {
  class = figure.stock.class
  managers = @managers_of(figure.store)
  records = @records_of(figure.store, figure.item)
  standing = rulebook.standing(class, managers, records)
  is_in_doubt = laws.is_in_doubt(class, managers, records, @now)
  @unit_values.get(figure.item) == figure.unit_value
    and @policy.is_class_of(figure.unit_value, class)
    and figure.stock.standing() == standing
    and (figure.outlook.confidence == 0) == is_in_doubt
    and figure.outlook.next.is_due_by(@now) == is_in_doubt
    and (figure.outlook.next is :ask_manager(_))
      == (standing.is_escalated or standing.waiting.size >= 2)
    and figure.needs_other_counter
      == (standing.is_escalated
        and standing.waiting is [only]
        and people.is_only_manager(only.counter, @now, managers))
    and if figure.outlook.next is :count(_, due) and not is_in_doubt {
      standing.accepted is some(last)
        and due == last.at + class.interval(figure.stock.strikes) * 24h
    }
}

pub type ItemError = unknown(Text) | listed_twice(Text)

ItemError is Shown {
  fn text(self) -> Text {
    match self {
      :unknown(item) => "item {item} isn't in the list of items"
      :listed_twice(item) => "item {item} is listed twice"
    }
  }
}

// One item in one store.
pub data Figure {
  store: Text,
  item: Text,
  unit_value: UnitValue,
  stock: Stock,
  outlook: Outlook,

  // Its one escalated count was made by the store's only manager, who may not decide on it. So
  // someone else has to count too.
  needs_other_counter: Bool,
}

pub spec fn Figure.is_of(self, store: Str, item: Str) -> Bool { @store == store and @item == item }

// The figures are in order of store, and then of item.
pub data Review { now: ReviewTime, figures: List<Figure> }

pub fn Journal.new(take policy: Policy, now: ReviewTime) -> Journal {
  claim result.policy == policy and result.now == now
  claim result.unit_values.is_empty() and result.managers.is_empty() and result.histories.is_empty()

  Journal { policy, now }
}

pub fn Journal.add_item(edit self, item: Str, unit_value: UnitValue) fails ItemError {
  claim fails == (old @unit_values).has(item)
  claim every other: Text {
    @unit_values.get(other)
      == if succeeds and other == item { some(unit_value) } else { (old @unit_values).get(other) }
  }

  claim identical(self, Journal { ..old self, unit_values: @unit_values })

  if @unit_values.has(item) { fail ItemError.listed_twice(item) }
  @unit_values[item] = unit_value
}

pub fn Journal.appoint(edit self, store: Str, take appointment: Appointment) {
  claim @managers_of(store) == (old self).managers_of(store) + [appointment]
  claim every other: Text {
    other == store or @managers_of(other) == (old self).managers_of(other)
  }

  claim identical(self, Journal { ..old self, managers: @managers })

  @managers.get_or_insert(store, []).push(appointment)
}

// The item has to be added first.
pub fn Journal.record(edit self, store: Str, item: Str, take event: Event) fails ItemError {
  claim fails == not @unit_values.has(item)

  // An event up to the moment of the review is kept once, under its own store and item.
  claim @records_of(store, item)
    == (old self).records_of(store, item) + if succeeds and event.at <= @now { [event] } else { [] }
  claim every other_store: Text {
    every other_item: Text {
      (other_store == store and other_item == item)
        or @records_of(other_store, other_item) == (old self).records_of(other_store, other_item)
    }
  }

  claim @later_events == old @later_events + if succeeds and event.at > @now { 1 } else { 0 }
  claim identical(self, Journal { ..old self, histories: @histories, later_events: @later_events })

  if not @unit_values.has(item) { fail ItemError.unknown(item) }
  if event.at > @now {
    @later_events += 1
    return
  }

  @histories.get_or_insert(store, Map()).get_or_insert(item, []).push(event)
}

pub fn Journal.review(self) -> Review {
  claim result.now == @now
  claim every figure in result.figures { @accounts_for(figure) }

  // Each item that has records in a store has exactly one figure.
  claim every store: Text {
    every item: Text {
      result.figures.count(figure => figure.is_of(store, item))
        == if @has_records(store, item) { 1 } else { 0 }
    }
  }

  var figures = List<Figure>()
  for store, histories in @histories {
    invariant every figure in figures { @accounts_for(figure) }
    invariant every place: Text {
      every thing: Text {
        figures.count(figure => figure.is_of(place, thing))
          == if @has_records(place, thing) and not _rest.has(place) { 1 } else { 0 }
      }
    }

    spec earlier = figures
    managers = @managers.get(store) else []
    for item, history in histories {
      invariant every figure in figures { @accounts_for(figure) }
      invariant every place: Text {
        every thing: Text {
          figures.count(figure => figure.is_of(place, thing))
            == earlier.count(figure => figure.is_of(place, thing))
              + if place == store and histories.has(thing) and not _rest.has(thing) { 1 } else { 0 }
        }
      }

      figures.push(@figure(store, item, managers, history))
    }
  }

  figures.sort_by(figure => (figure.store[..], figure.item[..]))
  Review { now: @now, figures }
}

fn Journal.figure(
  self,
  store: Str,
  item: Str,
  managers: [Appointment],
  history: [Event],
) -> Figure {
  proved require managers == @managers_of(store) and history == @records_of(store, item)

  claim result.is_of(store, item) and @accounts_for(result)

  unit_value = @unit_values.get(item) else panic("only a known item has a history")
  replayed = stock.replay(@policy.class_of(unit_value), managers, history)
  proof laws.doubt_follows_the_records(replayed, managers, history, @now)
  needs_other_counter = replayed.is_escalated
    and replayed.open is [only]
    and people.is_only_manager(only.counter, @now, managers)
  Figure {
    store,
    item,
    unit_value,
    outlook: outlook.assess(replayed, @now),
    stock: replayed,
    needs_other_counter,
  }
}
