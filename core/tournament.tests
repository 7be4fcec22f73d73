// There are few keys, so that many places tie.
type Key = Int where 0 <= it <= 4
type Place = Int where 0 <= it < 40

test "it finds the first place with the least key" (first: List<Key>, changes: List<(Place, Key)>) {
  var tournament = Tournament<Int>.new(4), keys = first.map(key => Int(key))
  if not keys.is_empty() { tournament.reset(keys) }
  keys.grow_to(40, 4)
  for (place, key) in changes {
    tournament.set(place, key)
    keys[place] = key
    for at, each in keys { expect tournament.key(at) == each }

    least = keys.min() else never
    expect tournament.least_below(least) is none
    if least < 4 { expect tournament.least_below(least + 1) == keys.find(least) }
  }
}
