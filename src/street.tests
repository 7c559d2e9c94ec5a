test "a walk starts on a clear lot, and meets a bus shelter in its first block" (seed: Int) {
  street = Street { seed }
  for distance in 0..lot_length { expect street.obstacle_at(distance) is none }
  expect street.obstacle_on(2)?.kind == :bus_shelter
}

test "an obstacle is met from its first column to its last" (seed: Int, lot: u16) {
  street = Street { seed }
  found = street.obstacle_on(Int(lot) + 1) else panic("the lot is empty")
  expect street.obstacle_at(found.start - 1) is none and street.obstacle_at(found.end()) is none
  for distance in found.start..found.end() { expect street.obstacle_at(distance) == found }
}

test "every kind of obstacle turns up, and none before its block" {
  var seen = Set<Kind>()
  for lot in 1..300 {
    found = Street { seed: 1 }.obstacle_on(lot) else panic("the lot is empty")
    expect found.kind.first_block <= found.start / block_length
    seen.add(found.kind)
  }

  expect seen == Set.of(Kind.all)
}

test "there's always a smell ahead" (seed: Int, distance: u32) {
  expect distance < Street { seed }.next_smell(distance).distance <= Int(distance) + 30
}

test "later blocks have more smells, for every dog" {
  street = Street { seed: 1 }
  expect [0, 10, 1000].map(block => street.smells_in(block).size) == [4, 9, 15]
  expect Set.of([20, 21].flat_map(block => street.smells_in(block).map(smell => smell.dog))).size
    == 5
}

test "harder obstacles join in up to block 6" {
  var first_blocks = Map<Kind, Int>()
  for lot in 1..30 {
    for seed in 0..100 {
      found = Street { seed }.obstacle_on(lot) else panic("the lot is empty")
      _ = first_blocks.get_or_insert(found.kind, lot / 3)
    }
  }

  expect Kind.all.map(kind => first_blocks[kind]) == [0, 0, 0, 0, 1, 1, 2, 3, 4, 6]
}

test "each block has a treat at its step 46, clear of the obstacles" (seed: Int, block: u16) {
  street = Street { seed }
  treat = street.treat_in(block)
  expect treat.distance == 120 * Int(block) + 46 and street.treat_in(0).level == 6
  for distance in treat.distance - 5..=treat.distance + 5 {
    expect street.obstacle_at(distance) is none
  }
}

test "later treats hang on every row from 5 to 9, by the seed and by the block" {
  by_seed = List.filled_by(60, seed => Street { seed }.treat_in(1).level)
  by_block = List.filled_by(60, block => Street { seed: 7 }.treat_in(block + 1).level)
  expect Set.of(each(by_seed, by_block)) == Set.of([5, 6, 7, 8, 9])
}
