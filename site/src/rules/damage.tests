const three_stars = `{"best":[[1,3]],"latest":44}`
const two_stars = `{"best":[[1,2]],"latest":44}`

fn rescued_stars(damage: Damage) -> Int { damage.mend(Logbook {}).stars_on(1) }

test "a damaged text's parts are rescued until a save takes them in, and not again" {
  found = Damage.unseen.after_reading(three_stars)
  expect rescued_stars(found) == 3 and found.after_reading(three_stars) == found
  expect rescued_stars(found.after_saving().after_reading(three_stars)) == 0
  expect rescued_stars(found.after_saving().after_reading(two_stars)) == 2
}

test "damage is remembered once its text has gone, and is rescued afresh if that comes back" {
  expect Damage.unseen.after_reading(none).after_saving() == :unseen
  gone = Damage.unseen.after_reading(three_stars).after_reading(none)
  expect gone == :replaced and rescued_stars(gone) == 0
  expect rescued_stars(gone.after_reading(three_stars)) == 3
}
