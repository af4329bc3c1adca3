// A slow model of a small chain, which is written from SPEC.md, README.md and NOTES.md and calls
// none of the library's rules. It keeps no tallies, and adds up the records whenever it needs one.
// comparison.tests checks the library against it. Times are in hours.
import ../events { Movement, Verdict }
import ../policy { PositiveUnits, UnitValue, Units }
import ../stock { Refusal }

pub type Name = ann | bob | meg | raj
pub type Store = bath | york

pub table Class | from: UnitValue | tolerance: Int | limit: Int | days: Int | shortest: Int
    | sales: Int | picks: Int {
  middling | 10  | 1 | 2 | 9  | 2 | 12  | 3
  dear     | 100 | 0 | 0 | 7  | 7 | 5   | 1
  cheap    | 0   | 2 | 5 | 40 | 7 | 100 | 2
}

// The values are at the edges of their classes.
pub table Item | value: UnitValue | class: Class {
  comb         | 1.50             | :cheap
  kettle       | 10               | :middling
  soap         | 9.99             | :cheap
  watch        | 100              | :dear
}

// Meg runs Bath throughout. She hands York over to Raj, who also helps at Bath for a while.
pub const handover = 48
pub const help_ends = 336

pub fn is_manager(name: Name, store: Store, hour: Int) -> Bool {
  match store {
    :bath => name == :meg or (name == :raj and handover <= hour < help_ends)
    :york => name == if hour < handover { :meg } else { :raj }
  }
}

pub data Answer { by: Name, verdict: Verdict, counter: Name, counted: Int, difference: Int }

pub type Fact =
  | moved(Movement, Units)
  | missed(PositiveUnits)
  | counted(Name, Units)
  | answered(Answer)

pub data Record { store: Store, item: Item, hour: Int, fact: Fact }

pub data Seen { hour: Int, by: Name, units: Int, book: Int }

pub fn Seen.difference(self) -> Int { @units - @book }

pub data Acceptance { hour: Int, seen: Seen, basis: Text, backer: Name? = none }

// One item in one store.
pub data Shelf {
  store: Store,
  item: Item,
  records: List<Record>,
  accepted: List<Acceptance> = [],
  unreviewed: List<Int> = [],
  waiting: List<Seen> = [],
  refused: List<(Int, Name, Refusal)> = [],
  is_escalated: Bool = false,
  needs_new_count: Bool = false,
}

pub fn Shelf.as_of(now: Int, store: Store, item: Item, all: [Record]) -> Shelf {
  records = all.filter(each => each.store == store and each.item == item and each.hour <= now)
  var shelf = Shelf { store, item, records }
  for hour in Set.of(records.map(each => each.hour)).keys().sorted() {
    facts = records.filter(each => each.hour == hour).map(each => each.fact)
    for fact in facts {
      if fact is :counted(by, units) { shelf.count(hour, by, units) }
    }

    for fact in facts {
      if fact is :answered(answer) { shelf.decide(hour, answer) }
    }
  }

  shelf
}

pub fn Shelf.adjustments(self) -> List<Acceptance> {
  @accepted.filter(each => each.seen.difference() != 0)
}

fn Shelf.moved_by(self, hour: Int) -> Int {
  @records.filter(each => each.hour <= hour).sum(each => match each.fact {
    :moved(:opening | :receipt | :customer_return | :transfer_in, units) => units
    :moved(_, units) => -units
    else => 0
  })
}

fn Shelf.adjusted_by(self, hour: Int) -> Int {
  @accepted.filter(each => each.hour <= hour).sum(each => each.seen.difference())
}

pub fn Shelf.book(self, hour: Int) -> Int { @moved_by(hour) + @adjusted_by(hour) }

pub fn Shelf.last_counted(self) -> Int? { @accepted.last()?.seen.hour }

fn Shelf.since_count(self) -> List<Record> {
  counted = @last_counted() else return @records
  @records.filter(each => each.hour > counted)
}

pub fn Shelf.sold_since(self) -> Int {
  @since_count().sum(each => if each.fact is :moved(:sale, units) { units } else { 0 })
}

// What should have been on the shelf at that hour, going by the last accepted count.
fn Shelf.expected(self, hour: Int) -> Int {
  last = @accepted.last() else return @moved_by(hour)
  last.seen.units + @moved_by(hour) - @moved_by(last.seen.hour)
}

pub fn Shelf.failed_picks_since(self) -> Int {
  @since_count().count(each => each.fact is :missed(wanted) and wanted <= @expected(each.hour))
}

pub fn Shelf.strikes(self) -> Int {
  var strikes = 0, changed = 0
  for seen in @accepted.map(each => each.seen) {
    if seen.difference() != 0 {
      (strikes, changed) = (strikes + 1, seen.hour)
    } else if strikes > 0 and seen.hour >= changed + 24 * @item.class.shortest {
      (strikes, changed) = (strikes - 1, seen.hour)
    }
  }

  strikes
}

fn Shelf.agree(self, first: Seen, second: Seen) -> Bool {
  between = @moved_by(second.hour) - @moved_by(first.hour)
  first.by != second.by and first.units + between == second.units
}

fn Shelf.accept(edit self, take acceptance: Acceptance) {
  @accepted.push(acceptance)
  @waiting = []
  @needs_new_count = false
}

fn Shelf.count(edit self, hour: Int, by: Name, units: Int) {
  seen = Seen { hour, by, units, book: @book(hour) }
  size = seen.difference().abs()
  is_small = size <= @item.class.tolerance
  backer = @waiting.first_where(first => @agree(first, seen))?.by
  is_first_or_recount = match @waiting {
    [] => true
    [first] => first.by != by
    else => false
  }

  if not @is_escalated and not is_small and backer is not none {
    return @accept(Acceptance { hour, seen, basis: "agreed", backer })
  }

  if not @is_escalated and is_small and (backer is not none or is_first_or_recount) {
    if @unreviewed.sum() + size <= @item.class.limit {
      @unreviewed.push(size)
      return @accept(Acceptance { hour, seen, basis: "small" })
    }

    @is_escalated = true
  }

  @waiting = @waiting.filter(first => first.by != by) + [seen]
}

fn Shelf.named_by(self, hour: Int, answer: Answer) -> Int {
  if not is_manager(answer.by, @store, hour) { fail Refusal.not_a_manager }
  place = @waiting.find_where(each => each.by == answer.counter and each.hour == answer.counted)
    else fail Refusal.not_open
  if answer.by == answer.counter { fail Refusal.own_count }
  if answer.difference != @waiting[place].difference() { fail Refusal.difference_changed }
  place
}

fn Shelf.decide(edit self, hour: Int, answer: Answer) {
  place = @named_by(hour, answer) catch refusal { return @refused.push((hour, answer.by, refusal)) }
  if answer.verdict == :approve {
    is_disputed = @waiting[place..].any(each => each.difference() != answer.difference)
    @accept(Acceptance { hour, seen: @waiting[place], basis: "approved", backer: answer.by })
    @needs_new_count = is_disputed
    if @is_escalated { @unreviewed = [] }
  } else {
    @waiting.retain(each => each.by != answer.counter)
    @needs_new_count = true
  }

  if @waiting.is_empty() { @is_escalated = false }
}
