type Few = Int where 0 <= it <= 3

const names: List<Name> = ["a", "a-", "a0", "b"]
const indexes: List<TowelCount> = [0, 255, 256, units.max_towels]

// The proofs about the number of seconds take this for granted.
test "pins are counted on just the cloth and the towels that were asked for" (
  places: List<(Few, Few, Few, Few)>,
) {
  var slips = Slips(), pinned = List<(Name, TowelId)>()
  for (order, loom, cloth, index) in places {
    towel = TowelId { loom: names[loom], cloth: cloth + 1, index: indexes[index] }
    if pinned.has((names[order], towel)) { continue }
    slips.enter(names[order], "s{pinned.size}", towel)
    pinned.push((names[order], towel))
  }

  for (order, first) in pinned {
    for end in indexes {
      expected = pinned.count(((other, towel)) => {
        other == order
          and TowelId { ..towel, index: first.index } == first
          and first.index <= towel.index < end
      })

      expect slips.count_pins(order, first, end) == expected
    }
  }
}
