import ./samples { network_of }

// Link 0 interferes with link 1 on the same channel, and with link 2 on neighboring ones too.
fn empty_plan() -> Plan {
  usable: List<Channel> = [1, 2, 3, 4]
  Plan(Puzzle(network_of([usable, usable, usable], [(0, 1, :same), (2, 0, :neighboring)]), [
    1, 2, 3,
  ]))
}

test "a link's choices are its usable channels that are kept, once each" {
  puzzle = Puzzle(network_of([[4, 2, 1], [4], [3, 1, 3, 2, 1]], []), [1, 2, 3])
  expect puzzle.choices == [[2, 1], [], [3, 1, 2]]
}

test "a pair counts once, where it's first listed, and as neighboring if any entry says so" {
  pairs: List<(Size, Size, Reach)> = [
    (0, 2, :same),
    (1, 0, :neighboring),
    (0, 3, :same),
    (2, 0, :neighboring),
    (0, 1, :same),
  ]
  puzzle = Puzzle(network_of([[1], [1], [1], [1]], pairs + [(3, 0, :same)]), [1])
  expect puzzle.rivals.map(rivals => rivals.map(rival => (rival.link, rival.spread)))
    == [[(2, 1), (1, 1), (3, 0)], [(0, 1)], [(0, 1)], [(0, 0)]]
}

test "placing a link displaces just the links that are in its way" {
  var plan = empty_plan()
  expect plan.place(1, 1).is_empty() and plan.place(2, 1).is_empty()
  expect plan.place(0, 3).is_empty()
  expect plan.place(0, 2) == [Placement { link: 2, channel: 1 }]
  expect plan.place(0, 1) == [Placement { link: 1, channel: 1 }]
  expect plan.place(2, 2) == [Placement { link: 0, channel: 1 }]
  expect plan.channels == [none, none, some(2)]
  plan.lift(2)
  expect plan.channels == [none, none, none]
}
