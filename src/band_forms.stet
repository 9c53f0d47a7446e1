// A band as its coordinator writes it, with links named instead of numbered.
import format
import json { Json }
import ./bad_input { bad_field }
import ./network {
  Channel, Channels, Conflict, Link, LinkName, Network, Reach, max_conflicts, max_links,
}
import ./state { BandName }

pub data LinkForm is Json {
  name: LinkName,
  operator: Text,
  channel: Channel??,  // It has to be sent, but is null for a link that's off the air.
  usable_channels: Channels,
}

pub data ConflictForm is Json { between: [LinkName; 2], on: Reach }

pub type LinkForms = List<LinkForm> where 1 <= it.size <= max_links
pub type ConflictForms = List<ConflictForm> where it.size <= max_conflicts

pub data BandForm is Json { name: BandName, links: LinkForms, interference: ConflictForms }

// `version` is that of the band which the revision was made from. `id` and `coordinator` are
// ignored, and are only here so that a band can be sent back as it was shown.
pub data RevisionForm is Json {
  band: format.Flat<BandForm>,
  version: Int,
  id: json.RawJson?,
  coordinator: json.RawJson?,
}

// The network has just the form's links and pairs, in their order, and each pair has its reach.
pub spec fn BandForm.describes(self, network: Network) -> Bool {
  network.links.size == @links.size
    and network.conflicts.size == @interference.size
    and every at, link in network.links { is_link_for(@links[at], link) }
    and every at, conflict in network.conflicts {
      is_conflict_for(@interference[at], network.links, conflict)
    }
}

spec fn is_link_for(form: LinkForm, link: Link) -> Bool {
  link.name == form.name
    and link.operator == form.operator
    and some(link.channel) == form.channel
    and link.usable_channels == form.usable_channels
}

spec fn is_conflict_for(form: ConflictForm, links: [Link], conflict: Conflict) -> Bool {
  links.get(conflict.first)?.name == some(form.between[0])
    and links.get(conflict.second)?.name == some(form.between[1])
    and conflict.reach == form.on
}

// No two links share a name, so a pair or an offer that names a link means just one.
spec fn BandForm.makes_sense(self) -> Bool {
  every at, link in @links {
    link.channel is some(sent)
      and (if sent is some(channel) { link.usable_channels.has(channel) })
      and every earlier in 0..at { @links[earlier].name != link.name }
  }
    and every pair in @interference {
      pair.between[0] != pair.between[1]
        and @links.any(link => link.name == pair.between[0])
        and @links.any(link => link.name == pair.between[1])
    }
}

// Fails with a 400 that names the first field at fault.
pub fn BandForm.network(self) -> Network {
  claim succeeds == @makes_sense()
  claim if succeeds { @describes(result) }

  var positions = Map<Text, Size>(), links = List<Link>()
  for at, link in @links {
    invariant links.size == at
    invariant every done in 0..at { is_link_for(@links[done], links[done]) }
    invariant every done in 0..at { positions.get(@links[done].name) == some(done) }
    invariant every name, position in positions { position < at and @links[position].name == name }

    LinkForm { name, operator, usable_channels, .. } = link
    channel = link.channel else fail bad_field("links[{at}].channel", "is needed")
    if positions.has(name) { fail bad_field("links[{at}].name", "is another link's name") }
    if channel is some(current) and not usable_channels.has(current) {
      fail bad_field("links[{at}].channel", "isn't one of the link's usable channels")
    }

    positions[name] = at
    links.push(Link { name, operator, channel, usable_channels })
  }

  var conflicts = List<Conflict>()
  for at, conflict in @interference {
    invariant conflicts.size == at

    // Each pair so far has its conflict, at the same position.
    invariant every done in 0..at { is_conflict_for(@interference[done], links, conflicts[done]) }

    (some(first), some(second)) = (
      positions.get(conflict.between[0]),
      positions.get(conflict.between[1]),
    ) else fail bad_field("interference[{at}].between", "names a link that isn't listed")
    if first == second {
      fail bad_field("interference[{at}].between", "names one link twice")
    }

    conflicts.push(Conflict { first, second, reach: conflict.on })
  }

  Network { links, conflicts }
}

pub fn interference_in(network: Network) -> List<ConflictForm> {
  claim result.size == network.conflicts.size
  claim every at, conflict in network.conflicts {
    is_conflict_for(result[at], network.links, conflict)
  }

  network.conflicts.map(conflict => ConflictForm {
    between: [network.links[conflict.first].name, network.links[conflict.second].name],
    on: conflict.reach,
  })
}
