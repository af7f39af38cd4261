import sim
import ./firmware

fn pattern_of(rows: Str) -> Pattern { Pattern(1, rows.size, Frozen.of(copy rows.bytes)) }

fn order_with_a_towel_cut_off(design: Name, quantity: Quantity) -> Order {
  var order = Order(design, quantity)
  order.join("a")
  _ = order.begin_block("a", 0, Towel { revision: 1, rows: 2 })
  order.end_block("a", 2)
  order.report("a", 2)
  order.cut("a", 1)
  order
}

// Returns whether the rules allow this edit, starting from a State with "bath" on order for
// "hotel", a second on the order for "motel", and a closed order for "inn".
fn is_allowed(make_edit: fn(edit State)) -> Bool {
  var before = State {}
  for design in ["bath", "hand"] { before.add_revision(design, 1, pattern_of("ab")) }
  before.orders.put("hotel", order_with_a_towel_cut_off("bath", 2))
  before.closed_orders.put("inn", order_with_a_towel_cut_off("bath", 2).tally("inn", Slips()))
  before.orders.put("motel", order_with_a_towel_cut_off("bath", 2))
  before.end_cloth("motel", "a", 1, 1)
  before.reject("motel", "s1", TowelId { loom: "a", cloth: 1, index: 0 }, has_room: true)

  var after = copy before, tx = saved_state.fake_tx("", Moment.epoch())
  make_edit(edit after)
  saved_state.run_rules(before, after, edit tx)
  tx.broken_rule is none
}

test "a revision can't be changed, or be removed while it's on order" {
  expect is_allowed(state => state.patterns.put(("bath", 2), pattern_of("ba")))
  expect is_allowed(state => state.patterns.remove(("hand", 1)))
  expect not is_allowed(state => state.patterns.put(("hand", 1), pattern_of("ba")))
  expect not is_allowed(state => state.patterns.remove(("bath", 1)))
}

test "an order can be placed or closed, but keeps its design and its towels cut off" {
  expect is_allowed(state => state.add_order("spa", "hand", 1, has_room: true))
  expect is_allowed(state => _ = state.begin_session("a", "hotel"))
  expect is_allowed(state => _ = state.close_order("hotel"))
  for altered in [order_with_a_towel_cut_off("hand", 2), Order("bath", 2)] {
    expect not is_allowed(state => state.orders.put("hotel", altered))
  }
}

test "a change to an order's quantity can't change its cloths or its seconds too" {
  quantity: Quantity = each(1, 3)
  expect is_allowed(state => state.amend("hotel", quantity))
  expect not is_allowed(state => {
    state.amend("hotel", quantity)
    _ = state.begin_session("a", "hotel")
  })

  expect not is_allowed(state => {
    state.amend("motel", quantity)
    state.pass("motel", "s1")
  })
}

test "an order can't end without its count, and a closed one can't be altered or placed again" {
  empty = Order("bath", 2).tally("hotel", Slips())
  expect not is_allowed(state => state.orders.remove("hotel"))
  expect not is_allowed(state => {
    state.orders.remove("hotel")
    state.closed_orders.put("hotel", empty)
  })

  for name in ["inn", "hotel", "spa"] {
    expect not is_allowed(state => state.closed_orders.put(name, empty))
  }

  expect not is_allowed(state => state.closed_orders.remove("inn"))
  expect not is_allowed(state => state.orders.put("inn", Order("bath", 2)))
}

test "each second needs a slip, which keeps its towel and can't change once its order is closed" {
  towel = TowelId { loom: "a", cloth: 1, index: 0 }
  expect is_allowed(state => state.pass("motel", "s1"))
  expect is_allowed(state => _ = state.close_order("motel"))
  expect is_allowed(state => {
    state.pass("motel", "s1")
    state.slips.enter("hotel", "s1", towel)
    _ = state.orders.update("hotel", order => order.add_second())
  })

  expect not is_allowed(state => _ = state.orders.update("hotel", order => order.add_second()))
  expect not is_allowed(state => state.slips.enter("inn", "s1", towel))
  expect not is_allowed(state => {
    state.slips.pass("motel", "s1", Slip { towel: TowelId { ..towel, index: 1 } })
  })

  expect not is_allowed(state => {
    _ = state.close_order("motel")
    state.slips.pass("motel", "s1", Slip { towel })
  })
}

test "a loom's old session is shut out of every request, even once its order is closed" {
  var state = State {}
  state.add_revision("bath", 1, pattern_of("abcd"))
  for name in ["hotel", "spa"] { state.add_order(name, "bath", 2, has_room: true) }
  older = state.begin_session("a", "hotel")
  _ = state.feed(older, 0, 100)
  _ = state.begin_session("a", each("hotel", "spa"))
  if each(false, true) { _ = state.close_order("hotel") }

  expect state.feed(older, 4, 100) fails Refusal.replaced
  expect state.report(older, 4) fails Refusal.replaced
  expect state.back_up(older, 2) fails Refusal.replaced
}

// ## A plain model of the mill, which keeps every pick of every cloth

type Thread { letter: u8, is_first: Bool, is_last: Bool }

type ModelLoom {
  name: Name,
  picks: List<Thread> = [],
  woven: Int = 0,
  fed: Int = 0,
  cloth: Int = 1,
}

type ModelSlip { towel: TowelId, state: SlipState }

type Mill {
  design: Text,
  quantity: Int,
  cut_off: List<TowelId> = [],
  looms: List<ModelLoom>,
  slips: Map<Name, ModelSlip> = Map(),
}

fn ModelLoom.started(self) -> Int { @picks.count(pick => pick.is_first) }
fn ModelLoom.finished(self) -> Int { @picks[..@woven].count(pick => pick.is_last) }

fn ModelLoom.first_towels(self, count: Int) -> List<TowelId> {
  List.filled_by(count, index => TowelId { loom: @name, cloth: @cloth, index })
}

fn Mill.started(self) -> List<TowelId> {
  @cut_off + @looms.flat_map(loom => loom.first_towels(loom.started()))
}

fn Mill.finished(self) -> List<TowelId> {
  @cut_off + @looms.flat_map(loom => loom.first_towels(loom.finished()))
}

fn Mill.is_second(self, towel: TowelId) -> Bool {
  @slips.any((_, slip) => slip.towel == towel and slip.state is :second)
}

fn Mill.ordinary(self, towels: [TowelId]) -> Int { towels.count(towel => not @is_second(towel)) }
fn Mill.unstarted(self) -> Int { @quantity - @ordinary(@started()) }

fn Mill.mark_gone(edit self) {
  started = @started()
  for name in @slips.keys() {
    edit slip = @slips[name]
    if slip.state is :second and not started.has(slip.towel) { slip.state = :gone }
  }
}

fn Mill.reject(edit self, name: Name, towel: TowelId, has_room: Bool) -> Refusal? {
  if @slips.get(name) is some(used) {
    return if used.towel == towel { none } else { :conflict }
  }

  if @is_second(towel) { return :conflict }
  if not @finished().has(towel) { return :missing }
  if not has_room { return :full }
  @slips[name] = ModelSlip { towel, state: :second }
  none
}

fn Mill.pass(edit self, name: Name) -> Refusal? {
  if @slips.get(name)?.state is none | some(:gone) { return :missing }
  if @slips[name].state is :second and @unstarted() == 0 { return :done }
  @slips[name].state = :passed
  none
}

// Starts a towel if the loom needs one, or returns why it can't have it.
fn Mill.supply(edit self, index: Int, pick: Int) -> Refusal? {
  if pick < @looms[index].picks.size { return none }
  if @unstarted() == 0 { return :done }
  edit loom = @looms[index]
  if loom.started() - loom.finished() == 2 { return :early }
  for row, letter in @design.bytes {
    loom.picks.push(Thread { letter, is_first: row == 0, is_last: row == @design.size - 1 })
  }

  none
}

fn between(low: Int, high: Int) -> Int {
  if Sim.below(2) == 0 { high } else { low + Sim.below(high - low + 1) }
}

fn check_feed(edit state: State, edit mill: Mill, session: Session, index: Int) {
  pick = between(mill.looms[index].woven, mill.looms[index].fed)
  free_memory = 19 + Sim.below(12)
  if mill.supply(index, pick) is some(refusal) {
    var draft = copy state
    _ = draft.feed(session, pick, free_memory) catch e {
      expect e == refusal
      return
    }

    panic("the loom should have been refused")
  }

  (_, sent) = state.feed(session, pick, free_memory)
  letters = firmware.unpack(sent.bytes).threads()
  edit loom = mill.looms[index]
  expect sent.bytes.size <= free_memory
  expect letters == loom.picks[pick..pick + letters.size].map(thread => thread.letter)
  loom.fed = max(loom.fed, pick + letters.size)
}

fn refusal_of(request: fn() fails Refusal) -> Refusal? {
  request() catch e { return e }
  none
}

// Sends a REJECT or a PASS, which may be new, a repeat or a mistake.
fn check_slip(edit state: State, edit mill: Mill) {
  name: Name = "s{Sim.below(mill.slips.size + 1)}"
  if Sim.below(3) == 0 {
    expect refusal_of(() => state.pass("hotel", name)) == mill.pass(name)
    return
  }

  loom = mill.looms[Sim.below(2)]
  towel = TowelId {
    loom: loom.name,
    cloth: between(1, loom.cloth),
    index: Sim.below(loom.started() + 2),
  }

  slip: Name = if Sim.below(2) == 0 { name } else { "s{mill.slips.size}" }
  has_room = Sim.below(10) < 9
  expect refusal_of(() => state.reject("hotel", slip, towel, has_room))
    == mill.reject(slip, towel, has_room)
}

// Sends an AMEND for about as many towels as are started, which may be too few.
fn check_amend(edit state: State, edit mill: Mill) {
  started = mill.ordinary(mill.started())
  quantity = max(1, started - 2 + Sim.below(9))
  if quantity < started {
    expect state.amend("hotel", quantity) fails Refusal.done
  } else {
    state.amend("hotel", quantity)
    mill.quantity = quantity
  }
}

fn check_counts_and_slips(state: State, mill: Mill) {
  tally = state.tally("hotel")
  expect tally.counted == mill.ordinary(mill.finished()) and tally.unstarted == mill.unstarted()
  expect tally.quantity == mill.quantity
  for loom in mill.looms {
    told = tally.looms.first_where(line => line.name == loom.name)?.counted else 0
    expect told == mill.ordinary(loom.first_towels(loom.finished()))
  }

  expect state.slips.entered.size() == mill.slips.size
  for name, expected in mill.slips {
    slip = state.slips.get("hotel", name) else panic("the slip is lost")
    expect slip.towel == expected.towel
    expect state.slip_state("hotel", name, slip) == expected.state
  }
}

test "two looms that weave, back up and are cut off while the design changes agree with the model" {
  check_against_model(has_inspector: each(false, true), is_amended: false)
}

test "they agree with it while the office changes the quantity too" {
  check_against_model(has_inspector: each(false, true), is_amended: true)
}

fn check_against_model(has_inspector: Bool, is_amended: Bool) {
  designs: List<Text> = ["a", "bcd", "efefefefefefefg", "hiiiiiiiiiiiij"]
  simulate(only: [], () => {
    var state = State {}, revision = 1, cuts = List<(Name, ClothNumber)>()
    var mill = Mill {
      design: "klmn",
      quantity: 6,
      looms: [ModelLoom { name: "a" }, ModelLoom { name: "b" }],
    }

    state.add_revision("bath", revision, pattern_of(mill.design))
    state.add_order("hotel", "bath", mill.quantity, has_room: true)
    for _ in 0..200 {
      index = Sim.below(2)
      session = state.begin_session(["a", "b"][index], "hotel")
      match Sim.below(20) {
        0 => {
          number = mill.looms[index].cloth
          state.cut("hotel", session.loom, number)
          cuts.push((session.loom, number))
          mill.cut_off.append(mill.looms[index].first_towels(mill.looms[index].finished()))
          mill.looms[index] = ModelLoom { name: session.loom, cloth: number + 1 }
        }
        1..=2 => {
          revision += 1
          mill.design = designs[Sim.below(designs.size)]
          state.add_revision("bath", revision, pattern_of(mill.design))
        }
        3..=5 => {
          edit loom = mill.looms[index]
          pick = Sim.below(loom.fed + 1)
          _ = state.back_up(session, pick)
          (loom.woven, loom.fed) = (pick, pick)
          undone = loom.picks[pick..].find_where(thread => thread.is_first)
          if undone is some(distance) { loom.picks.truncate(pick + distance) }
        }
        6..=10 => {
          edit loom = mill.looms[index]
          loom.woven = between(loom.woven, loom.fed)
          _ = state.report(session, loom.woven)
        }
        else => check_feed(edit state, edit mill, session, index)
      }

      mill.mark_gone()
      if has_inspector {
        check_counts_and_slips(state, mill)
        check_slip(edit state, edit mill)
      }

      if is_amended and Sim.below(8) == 0 { check_amend(edit state, edit mill) }

      // Any earlier cut may arrive again at any time, and the model takes no notice.
      if not cuts.is_empty() {
        before = state.order("hotel")
        (loom, number) = cuts[Sim.below(cuts.size)]
        state.cut("hotel", loom, number)
        expect state.order("hotel") == before
      }

      check_counts_and_slips(state, mill)
      for at, name in ["a", "b"] {
        cloth = state.order("hotel").cloths.get(name) else Cloth()
        expect cloth.woven == mill.looms[at].woven and cloth.fed == mill.looms[at].fed
        expect state.order("hotel").cloth_number(name) == mill.looms[at].cloth
      }
    }
  })
}
