// Checks the fold against a slow model, which is written from SPEC.md and NOTES.md and calls none
// of the library's rules. It keeps no running totals, and adds up the history whenever it needs
// one.
import ./events { Kind }
import ./samples { count, decision, hourly, managers, receipt, sale, usual_class }
import ./stock

type Name = ann | bob | meg
type Few = Int where 0 <= it <= 9
type Error = Int where -4 <= it <= 4

// A count is given by its distance from the book, and a decision is about someone's latest count,
// so that random steps often agree and often name a count that's waiting.
type Step =
  | sell(Few)
  | receive(Few)
  | count(Name, Error)
  | decide(by: Name, approves: Bool, counter: Name)

data Seen { hour: Int, by: Name, units: Int }
data Change { hour: Int, units: Int }

type Model {
  movements: List<Change> = [Change { hour: 0, units: 50 }],
  adjustments: List<Change> = [],
  unreviewed: List<Int> = [],
  waiting: List<Seen> = [],
  is_escalated: Bool = false,
}

fn Model.book_before(self, hour: Int) -> Int {
  (@movements + @adjustments).filter(change => change.hour < hour).sum(change => change.units)
}

fn Model.difference(self, seen: Seen) -> Int { seen.units - @book_before(seen.hour) }

fn Model.agree(self, first: Seen, second: Seen) -> Bool {
  between = @movements.filter(change => first.hour < change.hour < second.hour)
  first.by != second.by and first.units + between.sum(change => change.units) == second.units
}

fn Model.accept(edit self, hour: Int, seen: Seen) {
  units = @difference(seen)
  if units != 0 { @adjustments.push(Change { hour, units }) }
  @waiting = []
}

fn Model.count(edit self, seen: Seen) {
  size = @difference(seen).abs()
  is_agreed = @waiting.any(first => @agree(first, seen))
  is_first_or_recount = match @waiting {
    [] => true
    [first] => first.by != seen.by
    else => false
  }

  if not @is_escalated and size > 2 and is_agreed { return @accept(seen.hour, seen) }
  if not @is_escalated and size <= 2 and (is_agreed or is_first_or_recount) {
    if @unreviewed.sum() + size <= 5 {
      @unreviewed.push(size)
      return @accept(seen.hour, seen)
    }

    @is_escalated = true
  }

  @waiting = @waiting.filter(first => first.by != seen.by) + [seen]
}

fn Model.decide(edit self, hour: Int, by: Name, approves: Bool, counter: Name) -> Kind {
  verdict: events.Verdict = if approves { :approve } else { :reject }
  seen = @waiting.first_where(each => each.by == counter)
    else return decision(by.name, verdict, counter.name, hour - 1, 0)
  kind = decision(by.name, verdict, counter.name, seen.hour, @difference(seen))
  if by != :meg or counter == :meg { return kind }

  if approves {
    @accept(hour, seen)
    if @is_escalated { @unreviewed = [] }
  } else {
    @waiting.retain(each => each.by != counter)
  }

  if @waiting.is_empty() { @is_escalated = false }
  kind
}

// Takes the step, and returns it as the library's event.
fn Model.step(edit self, hour: Int, step: Step) -> Kind {
  match step {
    :sell(units) => {
      @movements.push(Change { hour, units: -units })
      sale(units)
    }
    :receive(units) => {
      @movements.push(Change { hour, units })
      receipt(units)
    }
    :count(by, error) => {
      units = max(@book_before(hour) + error, 0)
      @count(Seen { hour, by, units })
      count(by.name, units)
    }
    :decide(by, approves, counter) => @decide(hour, by, approves, counter)
  }
}

test "the fold matches the model, whichever way round the events come" (steps: List<Step>) {
  var model = Model {}, kinds = List<Kind>()
  for index, step in steps {
    kinds.push(model.step(index + 1, step))
    actual = stock.replay(usual_class(), managers(), hourly(kinds).reversed())
    expect actual.book == model.book_before(index + 2)
    expect actual.adjustments.map(each => (each.at, each.units))
      == model.adjustments.map(each => (samples.hour(each.hour), each.units))
    expect actual.open.map(each => each.at) == model.waiting.map(each => samples.hour(each.hour))
    expect actual.is_escalated == model.is_escalated
    expect actual.small_total == model.unreviewed.sum()
  }
}

test "two honest counts bring the book to the shelf" (
  stolen: Few,
  before: Few,
  between: Few,
  after: Few,
) {
  shelf = 50 - stolen - before
  kinds = [
    sale(before),
    count("Ann", shelf),
    sale(between),
    count("Bob", shelf - between),
    sale(after),
  ]
  actual = stock.replay(usual_class(), managers(), hourly(kinds))
  expect actual.book == shelf - between - after
  expect actual.adjustments.sum(each => each.units) == -stolen
}

test "one person alone never moves the book past the small limit" (steps: List<Step>) {
  var model = Model {}, kinds = List<Kind>()
  for index, step in steps {
    by_meg: Step = match step {
      :count(_, error) => :count(:meg, error)
      :decide(_, approves, _) => :decide(:meg, approves, :meg)
      else => step
    }

    kinds.push(model.step(index + 1, by_meg))
  }

  actual = stock.replay(usual_class(), managers(), hourly(kinds))
  expect actual.adjustments.sum(each => each.units.abs()) <= 5
}
