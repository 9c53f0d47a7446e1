// Links can wait for each other in a ring, and then one of them has to go off the air for a while.
// In this module, `waiters[link]` has the links that `link` is in the way of.

// Whether each link of the group has another of them in its way, so that none can go first. Every
// ring is such a group, and every such group that isn't empty has a ring in it.
pub spec fn is_stuck(waiters: [List<Size>], group: [Bool]) -> Bool {
  group.size == waiters.size and every link in 0..group.size {
    if group[link] {
      any other in 0..group.size { group[other] and waiters[other].has(link) }
    }
  }
}

pub spec fn is_within(group: [Bool], among: [Bool]) -> Bool {
  group.size == among.size and every link in 0..group.size {
    if group[link] { among[link] }
  }
}

pub spec fn others(group: [Bool]) -> [Bool] { group.map(is_in => not is_in) }

pub spec fn has_no_ring(waiters: [List<Size>], among: [Bool]) -> Bool {
  every group: List<Bool> {
    if is_stuck(waiters, group) and is_within(group, among) {
      every link in 0..group.size { not group[link] }
    }
  }
}

// Whether `link` is stuck in a group whose other links are earlier ones `among` these.
pub spec fn completes_ring(waiters: [List<Size>], among: [Bool], link: Int) -> Bool {
  any group: List<Bool> { is_ring_for(waiters, among, link, group) }
}

pub spec fn is_ring_for(waiters: [List<Size>], among: [Bool], link: Int, group: [Bool]) -> Bool {
  is_stuck(waiters, group)
    and among.size == group.size
    and 0 <= link < group.size
    and group[link]
    and every other in 0..group.size {
      if group[other] and other != link { other < link and among[other] }
    }
}

// Takes the links in order. One must pause if it would complete a ring with earlier links that
// needn't.
pub fn choose_pauses(waiters: [List<Size>]) -> List<Bool> {
  claim result.size == waiters.size
  claim has_no_ring(waiters, others(result))
  claim every link in 0..result.size {
    if result[link] { completes_ring(waiters, others(result), link) }
  }

  var stays_on = List.filled(waiters.size, false)
  for link in 0..waiters.size {
    invariant stays_on.size == waiters.size
    invariant every later in link..waiters.size { not stays_on[later] }
    invariant has_no_ring(waiters, stays_on)
    invariant every done in 0..link { stays_on[done] or completes_ring(waiters, stays_on, done) }

    spec earlier = stays_on
    stays_on[link] = true
    is_held = held_up_by(link, waiters, stays_on)
    if is_held[link] {
      stays_on[link] = false
      prove is_ring_for(waiters, stays_on, link, is_held)
    } else {
      proof adds_no_ring(waiters, earlier, link, is_held)
    }

    proof keeps_rings(waiters, earlier, stays_on, link)
  }

  must_pause = stays_on.map(stays => not stays)
  prove others(must_pause) == stays_on
  must_pause
}

proof fn keeps_rings(waiters: [List<Size>], earlier: [Bool], among: [Bool], count: Int) {
  require is_within(earlier, among)
  claim every link in 0..count {
    if completes_ring(waiters, earlier, link) { completes_ring(waiters, among, link) }
  }

  prove every link in 0..count {
    every group: List<Bool> {
      if is_ring_for(waiters, earlier, link, group) { is_ring_for(waiters, among, link, group) }
    }
  }
}

// The links that `first` doesn't hold up would be stuck without it.
proof fn adds_no_ring(waiters: [List<Size>], among: [Bool], first: Size, is_held: [Bool]) {
  require among.size == waiters.size, is_held.size == waiters.size, first < waiters.size
  require has_no_ring(waiters, among), not is_held[first]
  require has_every_waiter(waiters, among.with_item_at(first, true), first, is_held)
  claim has_no_ring(waiters, among.with_item_at(first, true))

  prove every group: List<Bool> {
    if is_stuck(waiters, group) and is_within(group, among.with_item_at(first, true)) {
      every link in 0..group.size { not group[link] }
    }
  } by {
    rest =
      range_list(0, group.size).map(link => group[link] and link != first and not is_held[link])
    prove is_stuck(waiters, rest)
    prove is_within(rest, among)
    prove every link in 0..rest.size { not rest[link] }
    prove every link in 0..group.size {
      if group[link] { link == first or is_held[link] }
    }

    prove not group[first]
    prove is_within(group, among)
  }
}

spec fn has_every_waiter(
  waiters: [List<Size>],
  among: [Bool],
  first: Size,
  is_held: [Bool],
) -> Bool {
  every link in 0..waiters.size {
    if link == first or is_held.get(link) == some(true) {
      has_waiters_of(link, waiters, among, is_held)
    }
  }
}

spec fn has_waiters_of(link: Int, waiters: [List<Size>], among: [Bool], is_held: [Bool]) -> Bool {
  0 <= link < waiters.size and every waiter in waiters[link] {
    if among.get(waiter) == some(true) { is_held.get(waiter) == some(true) }
  }
}

spec fn has_only_waiters(
  waiters: [List<Size>],
  among: [Bool],
  first: Size,
  is_held: [Bool],
) -> Bool {
  is_held.size == waiters.size and is_within(is_held, among) and every link in 0..is_held.size {
    if is_held[link] {
      any other in 0..is_held.size {
        (other == first or is_held[other]) and waiters[other].has(link)
      }
    }
  }
}

// Marks each of the links `among` that waits for `first`, directly or through others of them.
fn held_up_by(first: Size, waiters: [List<Size>], among: [Bool]) -> List<Bool> {
  require first < waiters.size and among.size == waiters.size
  claim has_every_waiter(waiters, among, first, result)
  claim has_only_waiters(waiters, among, first, result)

  var is_held = List.filled(waiters.size, false), unvisited: List<Size> = [first]
  while unvisited.pop() is some(link) {
    invariant has_only_waiters(waiters, among, first, is_held)
    invariant every it in unvisited { it < waiters.size and (it == first or is_held[it]) }
    invariant every it in 0..waiters.size {
      if it == first or is_held[it] {
        unvisited.has(it) or has_waiters_of(it, waiters, among, is_held)
      }
    }

    for at, waiter in waiters[link] {
      invariant has_only_waiters(waiters, among, first, is_held)
      invariant link == first or is_held[link]
      invariant every it in unvisited { it < waiters.size and (it == first or is_held[it]) }
      invariant every it in 0..waiters.size {
        if it == first or is_held[it] {
          it == link or unvisited.has(it) or has_waiters_of(it, waiters, among, is_held)
        }
      }

      invariant every done in waiters[link][..at] {
        if among.get(done) == some(true) { is_held.get(done) == some(true) }
      }

      if among[waiter] and not is_held[waiter] {
        is_held[waiter] = true
        unvisited.push(waiter)
      }
    }
  }

  is_held
}
