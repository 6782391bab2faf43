import ./times { Times }

fn names(street: Street, age: Age, filters: Filters) -> List<Species> {
  rank(street, age, Times {}.suns(), filters).map(listed => listed.species)
}

test "a sapling that would fit today is excluded for what it grows into" {
  for age in [Age(0), 40] {
    expect not names(Street { root_room: 6.9, setback: 3.0 }, age, Filters {}).has(:creek_saltwood)
    expect names(Street { root_room: 7.0, setback: 3.0 }, age, Filters {}).has(:creek_saltwood)
  }
}

test "each filter keeps the trees that just meet it" {
  expect names(Street {}, 15, Filters { liters: 22 }).sorted_by(it => Int(it))
    == [:oryx_thorn, :jebel_silverleaf]
  expect names(Street {}, 15, Filters { salt: :extreme }).sorted_by(it => Int(it))
    == [:sabkha_feather, :corniche_fan]
  expect names(Street {}, 15, Filters { soil: 6 }).sorted_by(it => Int(it))
    == [:barjeel_palm, :corniche_fan]
  expect names(Street {}, 15, Filters { liters: 50, salt: :high, soil: 9 }) == [:corniche_fan]
}

test "when no tree gives any shade, the one that needs least water is first" {
  listed = rank(Street {}, 40, [], Filters { salt: :extreme })
  expect listed.map(it => (it.species, it.daily_liters, it.percent()))
    == [(:sabkha_feather, 20 * 25, none), (:corniche_fan, 34 * 50, none)]
}
