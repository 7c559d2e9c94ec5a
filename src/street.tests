test "a walk starts on a clear lot, and meets a bus shelter in its first block" (seed: Int) {
  street = Street { seed }
  for distance in 0..lot_length { expect street.obstacle_at(distance) is none }
  expect street.obstacle_on(2)?.kind == :bus_shelter
}

test "an obstacle is met from its first column to its last" (seed: Int, lot: u16) {
  street = Street { seed }
  found = street.obstacle_on(Int(lot) + 1) else panic("the lot is empty")
  expect street.obstacle_at(found.start - 1) is none and street.obstacle_at(found.end()) is none
  for distance in found.start..found.end() { expect street.obstacle_at(distance) == found }
}

test "every kind of obstacle turns up, and none before its block" {
  var seen = Set<Kind>()
  for lot in 1..300 {
    found = Street { seed: 1 }.obstacle_on(lot) else panic("the lot is empty")
    expect found.kind.first_block <= found.start / block_length
    seen.add(found.kind)
  }

  expect seen == Set.of(Kind.all)
}

test "there's always a smell ahead" (seed: Int, distance: u32) {
  expect distance < Street { seed }.next_smell(distance).distance <= Int(distance) + 30
}

test "later blocks have more smells, for every dog" {
  street = Street { seed: 1 }
  expect [0, 10, 1000].map(block => street.smells_in(block).size) == [4, 9, 15]
  expect Set.of([20, 21].flat_map(block => street.smells_in(block).map(smell => smell.dog))).size
    == 5
}

test "harder obstacles join in up to block 6" {
  var first_blocks = Map<Kind, Int>()
  for lot in 1..30 {
    for seed in 0..100 {
      found = Street { seed }.obstacle_on(lot) else panic("the lot is empty")
      _ = first_blocks.get_or_insert(found.kind, lot / 3)
    }
  }

  expect Kind.all.map(kind => first_blocks[kind]) == [0, 0, 0, 0, 1, 1, 2, 3, 4, 6]
}
