// The lemmas behind the claims in stock.stet.
part of stock

proof fn findings_of_others(counts: [Count], counter: Person) {
  claim counts.filter(each => not each.counter.is_same(counter)).map(each => each.finding())
    == counts.map(each => each.finding()).filter(each => not each.counter.is_same(counter))
}

proof fn moved_before_pick(ordered: [Event], done: Int) {
  require history.is_in_order(ordered)
  require 0 <= done < ordered.size, ordered[done].kind is :failed_pick(_)

  claim ordered[..done].sum(history.moved) == history.moved_by(ordered, ordered[done].at)

  at = ordered[done].at
  prove history.moved_by(ordered[..done], at) == ordered[..done].sum(history.moved)
}

proof fn order_leaves_picks_alone(stock: Stock, events: [Event]) {
  spec ordered = history.ordered(events)
  claim ordered.sum(event => stock.held_against(event, ordered))
    == events.sum(event => stock.held_against(event, events))

  prove every at: Moment {
    history.moved_by(ordered, at) == history.moved_by(events, at)
  }
}
