fn waiters_of(first: Move, second: Move, reach: Reach) -> List<List<Size>> {
  Moves([first, second], [Conflict { first: 0, second: 1, reach }]).waiters
}

test "a link is in the way if its old channel is forbidden beside the other's new one" {
  (old_channel, reach) = (each(1..=5), each(Reach.all))
  is_forbidden = old_channel == 3 or (reach is :neighboring and old_channel is 2 | 4)
  leaving = Move { old_channel, channel: each(some(9), none) }
  arriving = Move { old_channel: 7, channel: 3 }
  expect waiters_of(leaving, arriving, reach) == if is_forbidden { [[1], []] } else { [[], []] }
  expect waiters_of(arriving, leaving, reach) == if is_forbidden { [[], [0]] } else { [[], []] }
}

test "only a retuned link waits, even if the old plan had interference" {
  leaving = Move { old_channel: 3, channel: 9 }
  for other in [
    Move { old_channel: 3, channel: 3 },
    Move { old_channel: 3, channel: none },
    Move { old_channel: none, channel: none },
  ] {
    expect waiters_of(leaving, other, :neighboring) == [[], []]
  }
}
