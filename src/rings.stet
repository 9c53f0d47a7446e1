// Links can wait for each other in a ring, and then one of them has to go off the air for a while.
// In this module, `waiters[link]` has the links that `link` is in the way of.

// Takes the links in order. One must pause if it would complete a ring with earlier links that
// needn't.
pub fn choose_pauses(waiters: [List<Size>]) -> List<Bool> {
  var stays_on = List.filled(waiters.size, false)
  for link in 0..waiters.size {
    stays_on[link] = true
    if held_up_by(link, waiters, stays_on)[link] { stays_on[link] = false }
  }

  stays_on.map(stays => not stays)
}

// Marks each of the links `among` that waits for `first`, directly or through others of them.
fn held_up_by(first: Size, waiters: [List<Size>], among: [Bool]) -> List<Bool> {
  var is_held = List.filled(waiters.size, false), unvisited: List<Size> = [first]
  while unvisited.pop() is some(link) {
    for waiter in waiters[link] {
      if among[waiter] and not is_held[waiter] {
        is_held[waiter] = true
        unvisited.push(waiter)
      }
    }
  }

  is_held
}
