// The lemmas behind the claims in stock.stet.
part of stock

proof fn findings_of_others(counts: [Count], counter: Person) {
  claim counts.filter(each => not each.counter.is_same(counter)).map(each => each.finding())
    == counts.map(each => each.finding()).filter(each => not each.counter.is_same(counter))
}
