// A slow, plain reading of the rules for a cutover, which shares no code with the real one. It
// keeps the reports that were accepted, and works out everything else from those.
import ./network { Channel, Network }

// `band` has the old plan, and `plan` is the new one.
pub data Model { band: Network, plan: List<Channel?>, accepted: List<(Size, Text)> = [] }

pub fn Model.all_links(self) -> List<Size> { List<Size>.filled_by(@plan.size, link => link) }

pub fn Model.takes_part(self, link: Size) -> Bool { @band.links[link].channel != @plan[link] }

pub fn Model.did(self, link: Size, word: Str) -> Bool {
  @accepted.any(report => report.0 == link and report.1 == word)
}

pub fn Model.state(self, link: Size) -> Text {
  if @did(link, "retune") or @did(link, "shut_down") { return "done" }
  if @did(link, "pause") { "paused" } else { "old_channel" }
}

// The channel that the reports leave a link on.
pub fn Model.channel(self, link: Size) -> Channel? {
  if @did(link, "retune") { return @plan[link] }
  if @state(link) == "old_channel" { @band.links[link].channel } else { none }
}

pub fn Model.is_forbidden(self, a: Size, a_on: Channel?, b: Size, b_on: Channel?) -> Bool {
  (some(x), some(y)) = (a_on, b_on) else return false
  @band.conflicts.any(pair => {
    [pair.first, pair.second].sorted() == [a, b].sorted()
      and (x - y).abs() < if pair.reach is :same { 1 } else { 2 }
  })
}

fn Model.starts_in_way(self, link: Size, other: Size) -> Bool {
  @takes_part(other) and @is_forbidden(link, @band.links[link].channel, other, @plan[other])
}

pub fn Model.waits_for(self, link: Size) -> List<Size> {
  @all_links().filter(other => @state(other) == "old_channel" and @starts_in_way(other, link))
}

pub fn Model.must_pause(self, link: Size) -> Bool {
  var staying = List<Size>()
  for earlier in 0..link {
    if not @closes_ring([earlier], staying) { staying.push(earlier) }
  }

  @closes_ring([link], staying)
}

// Tries every way to extend the chain, in which each link is in the next one's way.
fn Model.closes_ring(self, chain: [Size], others: [Size]) -> Bool {
  last = chain[chain.size - 1]
  @starts_in_way(last, chain[0]) or others.any(other => {
    not chain.has(other) and @starts_in_way(last, other) and @closes_ring(chain + [other], others)
  })
}

pub fn Model.next(self, link: Size) -> Text? {
  if not @takes_part(link) or @state(link) == "done" { return none }
  if @plan[link] is none { return "shut_down" }
  if @waits_for(link).is_empty() { return "retune" }
  clears_a_way = @all_links().any(other => {
    @waits_for(other).has(link) and @waits_for(other).all(it => @must_pause(it))
  })

  if clears_a_way { "pause" } else { "wait" }
}

pub fn Model.latest(self, link: Size) -> Text? {
  @accepted.last_where(report => report.0 == link).map(report => copy report.1)
}

// The model as it would be if this report had never been accepted.
pub fn Model.without(self, link: Size, word: Str) -> Model {
  Model { ..self, accepted: @accepted.filter(report => report.0 != link or report.1 != word) }
}

// Whether no link that has retuned interferes with any link on the air.
pub fn Model.has_quiet_retunes(self) -> Bool {
  @all_links().filter(link => @did(link, "retune")).all(link => {
    not @all_links().any(other => @is_forbidden(link, @channel(link), other, @channel(other)))
  })
}

// Whether each link that had a step other than `wait` in `earlier` still has that step.
pub fn Model.keeps_steps_of(self, earlier: Model) -> Bool {
  @all_links().all(link => {
    given = earlier.next(link) else return true
    given == "wait" or @next(link) == given
  })
}
