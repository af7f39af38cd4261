type Small = Int where 1 <= it <= 3
type Step = add(revision: Small, rows: Small) | drop_from(back: u8)

test "a plan agrees with a plain list of every pick" (steps: List<Step>) {
  var plan = Plan(), places = List<Place>()
  for step in steps {
    match step {
      :add(revision, rows) => {
        towel = Towel { revision, rows }
        index = places.count(place => place.row == 0)
        for row in 0..rows { places.push(Place { index, towel, row }) }
        plan.add(towel)
      }
      :drop_from(back) => {
        pick = places.size - back % (places.size + 1)
        next_start = places[pick..].find_where(place => place.row == 0)
        if next_start is some(distance) { places.truncate(pick + distance) }
        plan.drop_from(pick)
      }
    }

    expect plan.picks == places.size
    expect plan.towels == places.count(place => place.row == 0)
    for pick, place in places { expect plan.place_of(pick) == place }
    for picks in 0..=places.size {
      last_rows = places[..picks].count(place => place.row == place.towel.rows - 1)
      expect plan.whole_towels(picks) == last_rows
    }
  }
}

test "the largest order of the longest towels takes one batch, even with the most seconds" {
  var plan = Plan()
  towel = Towel { revision: 1, rows: units.max_rows }
  for _ in 0..units.max_towels { plan.add(towel) }
  expect plan.batches.size == 1
  expect plan.place_of(65_534_999_999) == Place { index: 999_999, towel, row: 65_534 }
  expect plan.place_of(72_088_499_999) == Place { index: 1_099_999, towel, row: 65_534 }

  plan.drop_from(1)
  expect plan.towels == 1
}
