// How far a stock figure can be trusted, and what has to happen to it next.
pub module

import time
import ./stock { Stock }

// A time up to the year 9999, as every timestamp is. A due date after a far later one might not fit
// in a Moment.
pub type ReviewTime = Moment where it.ms() <= time.max_millis

pub type Percent = Int where 0 <= it <= 100

pub data Outlook { confidence: Percent, next: Step }

pub type Step = count(reason: CountReason, due: Moment) | ask_manager(Escalation)

// The most urgent comes first.
pub type CountReason =
  | recount  // A large difference needs a second person.
  | rejected
  | negative_book
  | failed_picks
  | never_counted
  | sales
  | interval

pub type Escalation = small_total | counts_disagree

pub fn Step.is_due_by(self, deadline: Moment) -> Bool {
  match self {
    :count(_, due) => due <= deadline
    :ask_manager(_) => true
  }
}

// What a planner would call a figure in doubt.
pub spec fn is_in_doubt(stock: Stock, now: Moment) -> Bool {
  last = stock.last_accepted else return true
  not stock.open.is_empty()
    or stock.has_rejection
    or stock.book < 0
    or stock.failed_picks >= stock.class.pick_limit
    or stock.sold - last.sold >= stock.class.sales_limit
    or now - last.at >= stock.class.interval(stock.strikes) * 24h
}

// The stock mustn't hold a count from after `now`.
pub fn assess(stock: Stock, now: ReviewTime) -> Outlook {
  require if stock.last_accepted is some(last) { last.at <= now }

  claim (result.confidence == 0) == is_in_doubt(stock, now)
  claim result.next.is_due_by(now) == is_in_doubt(stock, now)
  claim (result.next is :ask_manager(_)) == (stock.is_escalated or stock.open.size >= 2)

  // No item goes uncounted for longer than its class's interval.
  claim if result.next is :count(_, due) and due > now {
    stock.last_accepted is some(last) and due - last.at <= stock.class.interval_days * 24h
  }

  // A trusted figure falls due when the interval for its strikes ends.
  claim if result.next is :count(_, due) and due > now {
    stock.last_accepted is some(last) and due == last.at + stock.class.interval(stock.strikes) * 24h
  }

  if stock.is_escalated { return for_manager(:small_total) }
  if stock.open.size >= 2 { return for_manager(:counts_disagree) }
  if stock.open.size == 1 { return count_now(:recount, now) }
  if stock.has_rejection { return count_now(:rejected, now) }
  if stock.book < 0 { return count_now(:negative_book, now) }

  class = stock.class
  picks_left = class.pick_limit - stock.failed_picks
  if picks_left <= 0 { return count_now(:failed_picks, now) }

  last = stock.last_accepted else return count_now(:never_counted, now)
  sales_left = class.sales_limit - sold_since_count(stock)
  if sales_left <= 0 { return count_now(:sales, now) }

  interval = class.interval(stock.strikes) * 24h
  time_left = interval - (now - last.at)
  next = Step.count(:interval, last.at + interval)
  if time_left <= 0s { return Outlook { confidence: 0, next } }

  after_time = share(100, time_left.micros(), interval.micros())
  after_sales = share(after_time, sales_left, class.sales_limit)
  Outlook { confidence: share(after_sales, picks_left, class.pick_limit), next }
}

// This starts from the moment of counting, however much later the count was accepted.
pub fn sold_since_count(stock: Stock) -> Int { stock.sold - (stock.last_accepted?.sold else 0) }

fn for_manager(why: Escalation) -> Outlook { Outlook { confidence: 0, next: :ask_manager(why) } }

fn count_now(reason: CountReason, now: Moment) -> Outlook {
  Outlook { confidence: 0, next: :count(reason, now) }
}

// Rounds up, so that confidence is 0 only when something is due.
fn share(confidence: Percent, left: Int, whole: Int) -> Percent {
  proved require 0 < left <= whole

  claim result <= confidence and (result > 0) == (confidence > 0)

  (confidence * left).ceil_div(whole)
}
