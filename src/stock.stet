// Folds the events of one item in one store into its book figure, and decides which counts may
// change that figure.
import ./events { Event, Movement }
import ./people { Person }
import ./policy { Units, ValueClass }

// A count, with how things stood at the moment of counting.
pub data Count {
  at: Moment,
  counter: Person,
  units: Units,
  book: Int,
  moved: Int,  // The net of all movements so far.
}

pub fn Count.difference(self) -> Int { @units - @book }

// Whether two different people found the same, allowing for the movements between their counts.
fn Count.confirms(self, earlier: Count) -> Bool {
  not @counter.is_same(earlier.counter) and @units == earlier.units + (@moved - earlier.moved)
}

// Why a count was accepted.
pub type Basis = small | agreed(Count)

pub data Adjustment { at: Moment, units: Int, count: Count, basis: Basis }

// The spec's rule for a large difference. It's spelled out here, apart from the code that it
// checks.
pub spec fn is_justified(adjustment: Adjustment, tolerance: Int) -> Bool {
  count = adjustment.count
  match adjustment.basis {
    :small => -tolerance <= adjustment.units <= tolerance
    :agreed(first) => not first.counter.is_same(count.counter)
      and count.units - first.units == count.moved - first.moved
  }
}

pub type Stock {
  pub readonly class: ValueClass,
  pub readonly book: Int = 0,
  pub readonly moved: Int = 0,
  pub readonly adjustments: List<Adjustment> = [],

  // The counts that aren't settled yet: each person's latest, oldest first.
  pub readonly open: List<Count> = [],
}
  // Only movements and the listed adjustments change the book.
  claim @book == @moved + @adjustments.sum(adjustment => adjustment.units)

  claim every adjustment in @adjustments {
    adjustment.units == adjustment.count.units - adjustment.count.book
  }

  claim every adjustment in @adjustments { is_justified(adjustment, @class.tolerance) }

  // The book hasn't been adjusted since any open count, so no difference can be adjusted twice.
  claim every count in @open { @book - count.book == @moved - count.moved }

// The events may come in any order. The book starts at 0.
pub fn replay(class: ValueClass, events: [Event]) -> Stock {
  var stock = Stock { class }
  for event in events.sorted_by(event => event.sort_key()) { stock.apply(event) }
  stock
}

fn Stock.apply(edit self, event: Event) {
  match event.kind {
    :movement(movement, units) => @move(movement, units)
    :count(counter, units) => @count(event.at, counter, units)
  }
}

fn Stock.move(edit self, movement: Movement, units: Units) {
  claim @book == old @book + movement.direction * units
  claim @moved == old @moved + movement.direction * units

  @moved += movement.direction * units
  @book += movement.direction * units
}

fn Stock.count(edit self, at: Moment, counter: Person, units: Units) {
  // Either the count is accepted and the book matches the shelf, or it waits and the book stays.
  claim @book == if @open.is_empty() { units } else { old @book }
  claim @moved == old @moved

  count = Count { at, counter, units, book: @book, moved: @moved }
  if @basis_for(count) is some(basis) {
    @accept(at, count, basis)
  } else {
    @open.retain(earlier => not earlier.counter.is_same(counter))
    @open.push(count)
  }
}

// Returns why the counts are enough to accept this one, or none if they aren't.
fn Stock.basis_for(self, count: Count) -> Basis? {
  match_found = @open.first_where(earlier => count.confirms(earlier))
  if count.difference().abs() > @class.tolerance { return :agreed(try match_found) }

  // A small difference stands alone if it's a first count or the independent recount. After that it
  // needs a match too, or a store could keep counting until it liked the answer.
  stands_alone =
    @open.size <= 1 and @open.all(earlier => not earlier.counter.is_same(count.counter))
  if stands_alone or match_found is not none { :small } else { none }
}

// Applies the count's difference, and closes every open count.
fn Stock.accept(edit self, at: Moment, count: Count, basis: Basis) {
  spec adjustment = Adjustment { at, units: count.units - count.book, count, basis }
  proved require is_justified(adjustment, @class.tolerance)

  units = count.difference()
  @open.clear()
  if units != 0 {
    @book += units
    @adjustments.push(Adjustment { at, units, count, basis })
  }
}
