// What a ring is, and why the search for one misses none.
part of rings

// Whether each link of the group has another of them in its way, so that none can go first. Every
// ring is such a group, and every such group that isn't empty has a ring in it.
pub spec fn is_stuck(waiters: [List<Size>], group: [Bool]) -> Bool {
  group.size == waiters.size and every link in 0..group.size {
    if group[link] {
      any other in 0..group.size { group[other] and waiters[other].has(link) }
    }
  }
}

pub spec fn is_within(group: [Bool], among: [Bool]) -> Bool {
  group.size == among.size and every link in 0..group.size {
    if group[link] { among[link] }
  }
}

pub spec fn others(group: [Bool]) -> [Bool] { group.map(is_in => not is_in) }

pub spec fn has_no_ring(waiters: [List<Size>], among: [Bool]) -> Bool {
  every group: List<Bool> {
    if is_stuck(waiters, group) and is_within(group, among) {
      every link in 0..group.size { not group[link] }
    }
  }
}

// Whether `link` is stuck in a group whose other links are earlier ones `among` these.
pub spec fn completes_ring(waiters: [List<Size>], among: [Bool], link: Int) -> Bool {
  any group: List<Bool> { is_ring_for(waiters, among, link, group) }
}

pub spec fn is_ring_for(waiters: [List<Size>], among: [Bool], link: Int, group: [Bool]) -> Bool {
  is_stuck(waiters, group)
    and among.size == group.size
    and 0 <= link < group.size
    and group[link]
    and every other in 0..group.size {
      if group[other] and other != link { other < link and among[other] }
    }
}

// The links that `first` doesn't hold up would be stuck without it.
proof fn adds_no_ring(waiters: [List<Size>], among: [Bool], first: Size, is_held: [Bool]) {
  require among.size == waiters.size, is_held.size == waiters.size, first < waiters.size
  require has_no_ring(waiters, among), not is_held[first]
  require has_every_waiter(waiters, among.with_item_at(first, true), first, is_held)
  claim has_no_ring(waiters, among.with_item_at(first, true))

  prove every group: List<Bool> {
    if is_stuck(waiters, group) and is_within(group, among.with_item_at(first, true)) {
      every link in 0..group.size { not group[link] }
    }
  } by {
    rest =
      range_list(0, group.size).map(link => group[link] and link != first and not is_held[link])
    prove is_stuck(waiters, rest)
    prove every link in 0..group.size {
      if group[link] { link == first or is_held[link] }
    }
  }
}

spec fn has_every_waiter(
  waiters: [List<Size>],
  among: [Bool],
  first: Size,
  is_held: [Bool],
) -> Bool {
  every link in 0..waiters.size {
    if link == first or is_held.get(link) == some(true) {
      has_waiters_of(link, waiters, among, is_held)
    }
  }
}

spec fn has_waiters_of(link: Int, waiters: [List<Size>], among: [Bool], is_held: [Bool]) -> Bool {
  0 <= link < waiters.size and every waiter in waiters[link] {
    if among.get(waiter) == some(true) { is_held.get(waiter) == some(true) }
  }
}

spec fn has_only_waiters(
  waiters: [List<Size>],
  among: [Bool],
  first: Size,
  is_held: [Bool],
) -> Bool {
  is_held.size == waiters.size and is_within(is_held, among) and every link in 0..is_held.size {
    if is_held[link] {
      any other in 0..is_held.size {
        (other == first or is_held[other]) and waiters[other].has(link)
      }
    }
  }
}
