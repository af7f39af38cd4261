// The inspector's slips, and the seconds that they make. An order's row is saved whole for each of
// a loom's requests, so these are kept beside it, where their number doesn't matter to the looms.
import server/store
import ./refusal { Refusal }
import ./units { ClothNumber, Name }

// One of an order's towels. `index` is the number of towels before it on its cloth.
pub data TowelId { loom: Name, cloth: ClothNumber, index: Int }

pub data Slip { towel: TowelId }

pub type Slips {
  pub readonly entered: store.Table<(Name, Name), Slip> = store.Table(),  // By order and name.

  // The name of the slip on each second, by order, loom, cloth and index.
  pub readonly seconds: store.Table<(Name, Name, ClothNumber, Int), Name> = store.Table(),
}

pub Slips is store.Tables

pub fn Slips.new() -> Slips { Slips {} }

pub fn Slips.get(self, order: Name, name: Name) -> Slip? { @entered.get((order, name)) }

pub fn Slips.is_second(self, order: Name, towel: TowelId) -> Bool {
  @seconds.has((order, towel.loom, towel.cloth, towel.index))
}

// The slip has to be new, and its towel mustn't be a second yet.
pub fn Slips.enter(edit self, order: Name, name: Name, towel: TowelId) {
  if @entered.count_under(order) >= units.max_slips { fail Refusal.full }
  @entered.insert((order, name), Slip { towel })
  @seconds.insert((order, towel.loom, towel.cloth, towel.index), name)
}
