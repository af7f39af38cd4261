const first = Towel { revision: 1, rows: 10 }
const revised = Towel { revision: 2, rows: 7 }

fn order_of(quantity: Quantity) -> Order {
  var order = Order("bath", quantity)
  for loom in ["a", "b"] { order.join(loom) }
  order
}

// Sends the loom the rest of a towel, and returns that block's towel, revision and first row.
fn Order.feed(edit self, loom: Name, pick: Pick, latest: Towel = first) -> (Int, Int, Int) {
  place = @begin_block(loom, pick, latest)
  @end_block(loom, pick + place.towel.rows - place.row)
  (place.index, place.towel.revision, place.row)
}

test "a towel counts once, however often its end is reported or woven again" {
  var order = order_of(1)
  for pick in [0, 8, 9] {
    expect order.feed("a", pick) == (0, 1, pick)
    order.report("a", 9)
    expect order.finished() == 0
    for _ in 0..2 { order.report("a", 10) }
    expect order.finished() == 1
    order.back_up("a", min(pick + 8, 9))
    expect order.finished() == 0
  }
}

test "a towel keeps its revision unless it's undone to its first row" {
  var order = order_of(5)
  expect order.feed("a", 0) == (0, 1, 0)
  expect order.feed("a", 0, revised) == (0, 1, 0)
  expect order.feed("a", 10, revised) == (1, 2, 0)
  order.report("a", 17)

  order.back_up("a", 1)
  expect order.feed("a", 1, revised) == (0, 1, 1)
  order.back_up("a", 0)
  expect order.feed("a", 0, revised) == (0, 2, 0)
}

test "looms share the order, and a towel that's wholly undone goes back to it" {
  var order = order_of(2)
  for loom in ["a", "b"] { expect order.feed(loom, 0) == (0, 1, 0) }
  expect order.feed("a", 10) fails Refusal.done
  order.back_up("b", 1)
  expect order.feed("a", 10) fails Refusal.done
  order.back_up("b", 0)
  expect order.feed("a", 10) == (1, 1, 0)
  expect order.feed("b", 0) fails Refusal.done
}

test "a loom can fetch one towel ahead, and no more" {
  var order = order_of(5)
  for pick in [0, 10] { _ = order.feed("a", pick) }
  order.report("a", 9)
  expect order.feed("a", 20) fails Refusal.early
  order.report("a", 10)
  expect order.feed("a", 20) == (2, 1, 0)
}

test "a loom can't skip rows, or go back without saying so" {
  var order = order_of(5)
  _ = order.feed("a", 0)
  order.report("a", 4)
  expect order.feed("a", 11) fails Refusal.ahead
  expect order.report("a", 11) fails Refusal.ahead
  expect order.back_up("a", 11) fails Refusal.ahead
  expect order.feed("a", 3) fails Refusal.behind
  expect order.report("a", 3) fails Refusal.behind

  order.back_up("a", 6)
  expect order.report("a", 7) fails Refusal.ahead
}

test "one loom's report or back-up leaves the other's cloth, and the towels cut off, alone" {
  var order = order_of(5)
  _ = order.feed("b", 0)
  order.report("b", 10)
  order.cut("b", 1)
  order.join("b")
  for loom in ["a", "b"] {
    _ = order.feed(loom, 0)
    order.report(loom, 10)
  }

  other = copy order.cloth("b")
  expect order.finished() == 3
  order.back_up("a", 0)
  expect order.finished() == 2 and order.cut_off == 1 and order.cloth("b") == other
}

test "a loom that hasn't joined can't report or back up" {
  var order = order_of(1)
  expect order.report("c", 0) fails Refusal.missing
  expect order.back_up("c", 0) fails Refusal.missing
  expect order == order_of(1)
}

test "an order of a million has room for 100,000 more towels, all on one cloth" {
  set_time_limit(120s)
  longest = Towel { revision: 1, rows: units.max_rows }
  var order = order_of(1_000_000)
  for towel in 0..1_100_000 {
    if towel >= 1_000_000 { order.add_second() }
    _ = order.feed("a", towel * longest.rows, longest)
    order.report("a", (towel + 1) * longest.rows)
  }

  expect order.feed("a", 1_100_000 * longest.rows, longest) fails Refusal.done
  expect order.counted("hotel", Slips()) == 1_000_000
  order.cut("a", 1)
  expect order.cut_off == 1_100_000 and order.unstarted == 0
}
