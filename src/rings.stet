// Links can wait for each other in a ring, and then one of them has to go off the air for a while.
// In this module, `waiters[link]` has the links that `link` is in the way of.
part ring_proofs

// Takes the links in order. One must pause if it would complete a ring with earlier links that
// needn't.
pub fn choose_pauses(waiters: [List<Size>]) -> List<Bool> {
  claim result.size == waiters.size
  claim has_no_ring(waiters, others(result))
  claim every link in 0..result.size {
    if result[link] { completes_ring(waiters, others(result), link) }
  }

  var stays_on = List.filled(waiters.size, false)
  for link in 0..waiters.size {
    // The links that stay on so far form no ring, and each of the others would complete one.
    invariant has_no_ring(waiters, stays_on)
    invariant every done in 0..link { stays_on[done] or completes_ring(waiters, stays_on, done) }

    spec earlier = stays_on
    stays_on[link] = true
    is_held = held_up_by(link, waiters, stays_on)
    if is_held[link] {
      stays_on[link] = false
      prove is_ring_for(waiters, stays_on, link, is_held)
    } else {
      proof adds_no_ring(waiters, earlier, link, is_held)
    }
  }

  must_pause = stays_on.map(stays => not stays)
  prove others(must_pause) == stays_on
  must_pause
}

// Marks each of the links `among` that waits for `first`, directly or through others of them.
fn held_up_by(first: Size, waiters: [List<Size>], among: [Bool]) -> List<Bool> {
  require first < waiters.size and among.size == waiters.size
  claim has_every_waiter(waiters, among, first, result)
  claim has_only_waiters(waiters, among, first, result)

  var is_held = List.filled(waiters.size, false), unvisited: List<Size> = [first]
  while unvisited.pop() is some(link) {
    for at, waiter in waiters[link] {
      // A link that's been reached is still to be visited, or else its waiters have been marked.
      invariant link == first or is_held[link]
      invariant every it in unvisited { it < waiters.size and (it == first or is_held[it]) }
      invariant every it in 0..waiters.size {
        if it == first or is_held[it] {
          it == link or unvisited.has(it) or has_waiters_of(it, waiters, among, is_held)
        }
      }

      invariant every done in waiters[link][..at] {
        if among.get(done) == some(true) { is_held.get(done) == some(true) }
      }

      // A large cutover's start spends most of its time here, and `&` saves a branch.
      if among[waiter] & (not is_held[waiter]) {
        is_held[waiter] = true
        unvisited.push(waiter)
      }
    }
  }

  is_held
}
