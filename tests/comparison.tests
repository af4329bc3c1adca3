// Plays steps on the small chain of model.tests, and compares the library's answers with the
// model's.
import random
import ../events { Event, Kind, Movement, Verdict }
import ../stockcount { Journal, Review }
import ../lists
import ./model { Answer, Class, Fact, Item, Name, Record, Shelf, Store }
import ./model_lists
import ../outlook { CountReason, Escalation }
import ../people { Appointment }
import ../policy { Policy, ValueClass }
import ./samples { count, decision, hour, hourly, managers, person, sale, usual_class }
import ../sheets
import ../stock { Refusal }

type Few = Int where 0 <= it <= 9
type Error = Int where -4 <= it <= 4

// How long after the step before. `earlier` makes a record that arrives late.
table Gap     | hours: Int {
  same_moment | 0
  an_hour     | 1
  a_day       | 24
  a_week      | 168
  earlier     | -1
}

// Counts and picks are given by their distance from the book, and a decision by a place among the
// waiting counts, so that random steps often agree and often name a count that's waiting.
type Act =
  | move(Movement, Few)
  | sell_out(Error)
  | fail_pick(Error)
  | count(Name, Error)
  | decide(by: Name, Verdict, place: Few, Slip)
  | go_to(Store, Item)

type Slip = no_slip | wrong_counter | wrong_time | wrong_difference

type Chain { records: List<Record> = [], now: Int = 0, store: Store = :bath, item: Item = :comb }

fn Chain.play(edit self, gap: Gap, act: Act) {
  if not @records.any(each => each.store == @store and each.item == @item) {
    @add(:moved(:opening, 50))
  }

  @now += gap.hours
  shelf = Shelf.as_of(@now, @store, @item, @records)
  book = shelf.book(@now)
  match act {
    :move(movement, units) => @add(:moved(movement, units))
    :sell_out(error) => @add(:moved(:sale, max(book + error, 0)))
    :fail_pick(error) => @add(:missed(max(book + error, 1)))
    :count(by, error) => @add(:counted(by, max(book + error, 0)))
    :decide(by, verdict, place, slip) => @add(:answered(answer(shelf, by, verdict, place, slip)))
    :go_to(store, item) => (@store, @item) = (store, item)
  }
}

fn Chain.add(edit self, fact: Fact) {
  @records.push(Record { store: @store, item: @item, hour: @now, fact })
}

fn answer(shelf: Shelf, by: Name, verdict: Verdict, place: Few, slip: Slip) -> Answer {
  if shelf.waiting.is_empty() {
    return Answer { by, verdict, counter: :ann, counted: 0, difference: 0 }
  }

  seen = shelf.waiting[place % shelf.waiting.size]
  exact = Answer {
    by,
    verdict,
    counter: seen.by,
    counted: seen.hour,
    difference: seen.difference(),
  }

  match slip {
    :no_slip => exact
    :wrong_counter => Answer { ..exact, counter: if seen.by == :ann { :bob } else { :ann } }
    :wrong_time => Answer { ..exact, counted: seen.hour - 1 }
    :wrong_difference => Answer { ..exact, difference: -seen.difference() }
  }
}

fn empty_journal(now: Int) -> Journal {
  classes = Class.all.map(class => ValueClass {
    name: class.name,
    min_value: class.from,
    tolerance: class.tolerance,
    small_limit: class.limit,
    interval_days: class.days,
    shortest_days: class.shortest,
    sales_limit: class.sales,
    pick_limit: class.picks,
  })

  Journal.new(Policy.new(classes), hour(now))
}

// An appointment, and the counter in a decision, spell a name differently from the other records.
fn journal_of(records: [Record], now: Int) -> Journal {
  var journal = empty_journal(now)
  for item in Item.all { journal.add_item(item.name, item.value) }

  (meg, raj, handover) = (person("Meg"), person("Raj"), hour(model.handover))
  journal.appoint("bath", Appointment { manager: meg })
  journal.appoint("york", Appointment { manager: meg, until: handover })
  journal.appoint("york", Appointment { manager: raj, from: handover })
  journal.appoint("bath", Appointment {
    manager: raj,
    from: handover,
    until: hour(model.help_ends),
  })

  for record in records {
    event = Event { at: hour(record.hour), kind: kind_of(record.fact) }
    journal.record(record.store.name, record.item.name, event)
  }

  journal
}

fn kind_of(fact: Fact) -> Kind {
  match fact {
    :moved(movement, units) => :movement(movement, units)
    :missed(wanted) => :failed_pick(wanted)
    :counted(by, units) => count(by.name, units)
    :answered(Answer { by, verdict, counter, counted, difference }) =>
      decision(by.name, verdict, counter.name.upper_ascii(), counted, difference)
  }
}

// Every shelf that has a record, in order of store and then of item.
fn shelves_of(records: [Record], now: Int) -> List<Shelf> {
  Store.all
    .flat_map(store => Item.all.map(item => Shelf.as_of(now, store, item, records)))
    .filter(shelf => not shelf.records.is_empty())
}

fn expect_same_figures(review: Review, shelves: [Shelf], now: Int) {
  expect review.figures.map(figure => "{figure.store} {figure.item} {figure.stock.class.name}")
    == shelves.map(shelf => "{shelf.store.name} {shelf.item.name} {shelf.item.class.name}")
  for index, shelf in shelves {
    actual = review.figures[index].stock
    expect actual.book == shelf.book(now)
    expect actual.adjustments.map(each => (each.at, each.units))
      == shelf.adjustments().map(each => (hour(each.hour), each.seen.difference()))
    expect actual.open.map(each => (each.at, each.counter, each.difference()))
      == shelf.waiting.map(each => (hour(each.hour), person(each.by.name), each.difference()))
    expect actual.refused.map(each => each.refusal) == shelf.refused.map(each => each.2)
    expect actual.last_accepted?.at == shelf.last_counted().map(counted => hour(counted))
    expect actual.is_escalated == shelf.is_escalated
    expect actual.small_total == shelf.unreviewed.sum()
    expect actual.has_rejection == shelf.needs_new_count
    expect actual.strikes == shelf.strikes()
    expect outlook.sold_since_count(actual) == shelf.sold_since()
    expect actual.failed_picks == shelf.failed_picks_since()
  }
}

fn expect_same_lists(review: Review, shelves: [Shelf], now: Int) {
  expect lists.adjustments(review) == model_lists.adjustments(shelves)
  expect lists.approvals(review) == model_lists.approvals(shelves)
  expect lists.confidence(review) == model_lists.confidence(shelves, now)
  expect lists.refusals(review) == model_lists.refusals(shelves)
  for hours_ahead in [0, 168, 1000] {
    expect lists.counts(review, hours_ahead * 1h) == model_lists.counts(shelves, now, hours_ahead)
  }
}

fn expect_as_modeled(records: [Record], now: Int) {
  (review, shelves) = (journal_of(records, now).review(), shelves_of(records, now))
  expect_same_figures(review, shelves, now)
  expect_same_lists(review, shelves, now)
}

test "the library matches the model, whichever way round the records come" (
  steps: List<(Gap, Act)>,
) {
  var chain = Chain {}
  for (gap, act) in steps {
    chain.play(gap, act)
    expect_as_modeled(chain.records, chain.now)
    expect_as_modeled(chain.records.reversed(), chain.now)
  }
}

fn one_of<T: Copy>(edit rng: random.Rng, choices: [T]) -> T { choices[rng.below(choices.size)] }

// Generated steps seldom get as far as a settled escalation or a third strike. These are mostly
// counts and well-formed decisions, on one shelf at a time.
fn likely_act(edit rng: random.Rng) -> Act {
  error = one_of(edit rng, [-3, -3, -2, -2, -1, 0, 0, 1, 2, 3])
  slip = if rng.below(4) == 0 { one_of(edit rng, Slip.all) } else { :no_slip }
  match rng.below(24) {
    0 => :go_to(one_of(edit rng, Store.all), one_of(edit rng, Item.all))
    1 => :sell_out(error)
    2..=5 => :move(one_of(edit rng, Movement.all), rng.below(10))
    6..=7 => :move(:sale, rng.below(10))
    8..=10 => :fail_pick(error)
    11..=19 => :count(one_of(edit rng, Name.all), error)
    else => {
      by = one_of(edit rng, [Name.meg, :raj])
      :decide(by, one_of(edit rng, Verdict.all), rng.below(10), slip)
    }
  }
}

const long_histories = 60

fn long_history(seed: Int) -> List<Record> {
  var rng = random.new(u64(seed)), chain = Chain {}
  for _ in 0..80 { chain.play(one_of(edit rng, Gap.all), likely_act(edit rng)) }
  chain.records
}

test "the library matches the model at each moment of a long history, in any order" {
  seed = each(0..long_histories)
  records = long_history(seed)
  var shuffled = copy records, rng = random.new(u64(seed))
  rng.shuffle(edit shuffled)
  for index, record in records {
    expect_as_modeled(records[..index + 1], record.hour)
    expect_as_modeled(shuffled, record.hour)
  }
}

// The same chain as `journal_of`, read from CSV.
fn journal_from_sheets(records: [Record], now: Int) -> Journal {
  var classes =
    "name,min_value,tolerance,small_limit,interval_days,shortest_days,sales_limit,pick_limit\n"
  for class in Class.all {
    classes.add("{class.name},{class.from},{class.tolerance},{class.limit},")
    classes.add("{class.days},{class.shortest},{class.sales},{class.picks}\n")
  }

  var items = "item,unit_value\n"
  for item in Item.all { items.add("{item.name},{item.value}\n") }

  handover = hour(model.handover)
  appointments = """
    store,manager,from,until
    bath,Meg,,
    york,Meg,,{handover}
    york,Raj,{handover},
    bath,Raj,{handover},{hour(model.help_ends)}
    """

  var movements = "store,item,at,kind,units\n", picks = "store,item,at,wanted\n"
  var counts = "store,item,at,counted_by,units\n"
  var decisions = "store,item,at,manager,verdict,counted_by,counted_at,difference\n"
  for record in records {
    start = "{record.store.name},{record.item.name},{hour(record.hour)}"
    match record.fact {
      :moved(movement, units) => movements.add("{start},{movement.name},{units}\n")
      :missed(wanted) => picks.add("{start},{wanted}\n")
      :counted(by, units) => counts.add("{start},{by.name},{units}\n")
      :answered(Answer { by, verdict, counter, counted, difference }) => decisions.add(
        "{start},{by.name},{verdict.name},{counter.name},{hour(counted)},{difference}\n"
      )
    }
  }

  var journal = Journal.new(sheets.read_policy(classes), hour(now))
  sheets.read_into(edit journal, :items, items)
  sheets.read_into(edit journal, :managers, appointments)
  sheets.read_into(edit journal, :movements, movements)
  sheets.read_into(edit journal, :failed_picks, picks)
  sheets.read_into(edit journal, :counts, counts)
  sheets.read_into(edit journal, :decisions, decisions)
  journal
}

test "a long history that's read from CSV matches the model" {
  records = long_history(each(0..long_histories))
  now = records[records.size - 1].hour
  expect_same_lists(journal_from_sheets(records, now).review(), shelves_of(records, now), now)
}

test "the long histories reach every basis, next step and refusal, and shorten intervals" {
  var reached = Set<Text>()
  for seed in 0..long_histories {
    records = long_history(seed)
    for index, record in records {
      review = journal_of(records[..index + 1], record.hour).review()
      reached.extend(lists.adjustments(review).map(row => row.basis))
      if review.figures.any(figure => figure.needs_other_counter) { reached.add("other counter") }
      reached.extend(lists.refusals(review).map(row => row.reason))
      reached.extend(lists.confidence(review).map(row => row.next))
      reached.extend(lists.confidence(review).map(row => "{row.class} {row.interval_days}"))
    }
  }

  wanted = CountReason.all.map(reason => "count:{reason.name}")
    + Escalation.all.map(reason => "manager:{reason.name}")
    + Refusal.all.map(refusal => "{refusal.message}")
    + ["small", "agreed", "approved", "cheap 40", "cheap 20", "cheap 10", "cheap 7"]
    + ["other counter"]
  expect wanted.filter(outcome => not reached.has(outcome)) == []
}

test "two honest counts bring the book to the shelf" (
  stolen: Few,
  before: Few,
  between: Few,
  after: Few,
) {
  shelf = 50 - stolen - before
  kinds = [
    sale(before),
    count("Ann", shelf),
    sale(between),
    count("Bob", shelf - between),
    sale(after),
  ]
  actual = stock.replay(usual_class(), managers(), hourly(kinds))
  expect actual.book == shelf - between - after
  expect actual.adjustments.sum(each => each.units) == -stolen
}

test "one person alone never moves the book past the small limit" (steps: List<(Gap, Act)>) {
  var chain = Chain {}
  for (gap, act) in steps {
    chain.play(gap, match act {
      :count(_, error) => :count(:meg, error)
      :decide(_, verdict, place, _) => :decide(:meg, verdict, place, :no_slip)
      else => act
    })
  }

  for figure in journal_of(chain.records, chain.now).review().figures {
    item = Item.from_name(figure.item) else panic("the chain has no other items")
    expect figure.stock.adjustments.sum(each => each.units.abs()) <= item.class.limit
  }
}
