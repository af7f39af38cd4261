// The inspector's slips, and the seconds that they make. An order's row is saved whole for each of
// a loom's requests, so these are kept beside it, where their number doesn't matter to the looms.
import server/store
import ./refusal { Refusal }
import ./units { ClothNumber, Name }

// One of an order's towels. `index` is the number of towels before it on its cloth.
pub data TowelId { loom: Name, cloth: ClothNumber, index: Int }

type TowelKey = (Name, Name, ClothNumber, Int)

fn key_of(order: Name, towel: TowelId) -> TowelKey { (order, towel.loom, towel.cloth, towel.index) }

pub data Slip { towel: TowelId, is_passed: Bool = false }

pub type SlipState = second | passed | gone

pub type Slips {
  pub readonly entered: store.Table<(Name, Name), Slip> = store.Table(),  // By order and name.
  pub readonly seconds: store.Table<TowelKey, Name> = store.Table(),  // The slip on each second.
}

pub Slips is store.Tables

pub fn Slips.new() -> Slips { Slips {} }

pub fn Slips.get(self, order: Name, name: Name) -> Slip? { @entered.get((order, name)) }

// A slip isn't marked as gone, so that a long back-up only has rows to remove, and needs no room.
pub fn Slips.state_of(self, order: Name, name: Name, slip: Slip) -> SlipState {
  if slip.is_passed { return :passed }
  if @seconds.get(key_of(order, slip.towel)) == name { :second } else { :gone }
}

pub fn Slips.is_second(self, order: Name, towel: TowelId) -> Bool {
  @seconds.has(key_of(order, towel))
}

// Counts the seconds on a loom's cloth that come before this towel.
pub fn Slips.seconds_before(self, order: Name, end: TowelId) -> Size {
  @seconds.all().under((order, end.loom, end.cloth)).before(key_of(order, end)).count()
}

// The slip has to be new, and its towel mustn't be a second yet.
pub fn Slips.enter(edit self, order: Name, name: Name, towel: TowelId) {
  if @entered.count_under(order) >= units.max_slips { fail Refusal.full }
  @entered.insert((order, name), Slip { towel })
  @seconds.insert(key_of(order, towel), name)
}

// The slip has to be on a second.
pub fn Slips.pass(edit self, order: Name, name: Name, slip: Slip) {
  @entered.put((order, name), Slip { ..slip, is_passed: true })
  @seconds.remove(key_of(order, slip.towel))
}

// Takes the slips off this towel and the later ones on its cloth, and returns how many there were.
pub fn Slips.remove_from(edit self, order: Name, first: TowelId) -> Size {
  end = TowelId { ..first, index: units.max_towels }
  @seconds.remove_range(:between(key_of(order, first), key_of(order, end))).size
}
