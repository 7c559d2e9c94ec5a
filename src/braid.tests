fn over(gap: Gap) -> Crossing { Crossing { gap, way: :over } }

fn under(gap: Gap) -> Crossing { Crossing { gap, way: :under } }

fn woven(crossings: [Crossing]) -> Braid {
  var braid = Braid.new()
  for each in crossings { braid.cross_dogs(each) }
  braid
}

test "crossings are kept in order" {
  expect woven([over(3), under(0), over(1)]).crossings == [over(3), under(0), over(1)]
}

test "a crossing cancels its opposite, and doubles its twin" {
  expect woven([over(1), under(1)]).crossings == []
  expect woven([over(1), over(1)]).crossings == [over(1), over(1)]
}

test "a crossing of two other leashes doesn't block" {
  expect woven([over(0), over(2), under(3), under(0)]).crossings == [over(2), under(3)]
}

test "a crossing that shares a lane blocks" {
  crossings = [over(1), Crossing { gap: each(0, 2), way: each(Way.all) }, under(1)]
  expect woven(crossings).crossings == crossings
}

test "a pass lifts the leash that's on top back over" {
  var braid = woven([over(0), under(2)])
  braid.pass(2, :under)
  expect braid.crossings == [over(0)]
  braid.pass(0, :over)
  expect braid.crossings == []
}

test "a pass the wrong way twists the leashes further" {
  var braid = woven([over(0)])
  braid.pass(0, :under)
  expect braid.crossings == [over(0), over(0)]
}

test "a pass can't reach a crossing that's blocked" {
  var braid = woven([over(0), over(1)])
  braid.pass(1, :over)
  expect braid.crossings == [under(1), over(0), over(1)]
}

type Move = by_dogs(Crossing) | by_hand(Crossing)

fn Braid.make(edit self, move: Move) {
  match move {
    :by_dogs(added) => @cross_dogs(added)
    :by_hand(pass) => @pass(pass.gap, pass.way)
  }
}

// The model writes a crossing as a number from 1 to 4, which is negative for an under.
fn as_number(crossing: Crossing) -> Int {
  if crossing.way is :over { crossing.gap + 1 } else { -(crossing.gap + 1) }
}

// Looks at every pair, and removes one that's opposite with nothing blocking between.
fn cancel_a_pair(edit word: List<Int>) {
  for last in 0..word.size {
    for first in 0..last {
      is_blocked = word[first + 1..last].any(n => (n.abs() - word[last].abs()).abs() <= 1)
      if word[first] == -word[last] and not is_blocked {
        word.remove(last)
        word.remove(first)
        return
      }
    }
  }
}

test "the braid agrees with a model that tries every pair" (moves: List<Move>) {
  var braid = Braid.new(), word = List<Int>()
  for move in moves {
    braid.make(move)
    match move {
      :by_dogs(added) => word.push(as_number(added))
      :by_hand(pass) => word.insert(0, -as_number(pass))
    }

    cancel_a_pair(edit word)
    expect braid.crossings.map(as_number) == word
  }
}

fn Braid.slacks(self) -> List<Int> { Dog.all.map(dog => @slack(@handle_of(dog))) }

fn Braid.lanes(self) -> List<Int> { Dog.all.map(dog => Int(@dog_lane(@handle_of(dog)))) }

test "a dog that cuts across the others has the tightest leash" {
  braid = woven([over(3), under(2), over(1)])
  expect braid.lanes() == [0, 2, 3, 4, 1]
  expect braid.slacks() == [9, 8, 8, 8, 6]
  expect braid.dogs[braid.tightest()] == :bean and braid.least_slack() == 6
}

test "in a tie, the tightest leash is the uppermost at the hand" {
  expect Braid.new().tightest() == 0
  expect woven([over(2)]).tightest() == 2
}

test "passing the nearest crossing each time undoes any tangle, and moves no dog" (
  moves: List<Move>,
) {
  var braid = Braid.new()
  for move in moves { braid.make(move) }
  lanes = braid.lanes()
  for _ in 0..braid.crossings.size { braid.pass(braid.crossings[0].gap, braid.crossings[0].way) }
  expect braid.crossings == [] and braid.slacks() == [9, 9, 9, 9, 9] and braid.lanes() == lanes
}
