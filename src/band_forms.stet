// A band as its coordinator writes it, with links named instead of numbered.
import error
import json { Json }
import ./network {
  Channel, Channels, Conflict, Link, LinkName, Network, Reach, max_conflicts, max_links,
}
import ./state { BandName }

pub data LinkForm is Json {
  name: LinkName,
  operator: Text,
  channel: Channel,
  usable_channels: Channels,
}

pub data ConflictForm is Json { between: [LinkName; 2], on: Reach }

pub type LinkForms = List<LinkForm> where 1 <= it.size <= max_links
pub type ConflictForms = List<ConflictForm> where it.size <= max_conflicts

pub data BandForm is Json { name: BandName, links: LinkForms, interference: ConflictForms }

// Fails with a 400 that names the first field at fault.
pub fn BandForm.network(self) -> Network {
  var positions = Map<Text, Size>(), links = List<Link>()
  for at, link in @links {
    LinkForm { name, operator, channel, usable_channels } = link
    if positions.has(name) { fail bad_field("links[{at}].name", "is another link's name") }
    if not usable_channels.has(channel) {
      fail bad_field("links[{at}].channel", "isn't one of the link's usable channels")
    }

    positions[name] = at
    links.push(Link { name, operator, channel, usable_channels })
  }

  var conflicts = List<Conflict>()
  for at, conflict in @interference {
    (some(first), some(second)) = (
      positions.get(conflict.between[0]),
      positions.get(conflict.between[1]),
    ) else fail bad_field("interference[{at}].between", "names a link that isn't listed")
    if first == second {
      fail bad_field("interference[{at}].between", "names one link twice")
    }

    conflicts.push(Conflict { first, second, reach: conflict.on })
  }

  Network { links, conflicts }
}

pub fn interference_in(network: Network) -> List<ConflictForm> {
  network.conflicts.map(conflict => ConflictForm {
    between: [network.links[conflict.first].name, network.links[conflict.second].name],
    on: conflict.reach,
  })
}

pub fn bad_field(field: Str, reason: error.Sentence) -> error.Error {
  error.with_field(error.bad_request(reason), field)
}
