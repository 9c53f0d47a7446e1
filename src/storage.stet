// How much one account may store. Everything stays in memory and nothing can be deleted, so a limit
// on rows isn't enough: a small request can open a round that has thousands of offers and
// settlements. The sizes are estimates in bytes, on the high side.
part of state

pub const allowance_mb = 200

const row_size = 1_000
const channel_size = 16
const conflict_size = 50

// For a link in a band, or for its offer and its settlement in a round.
const link_size = 500

fn Band.stored_size(self) -> Size {
  row_size
    + @network.links.sum(link => link_size + link.usable_channels.size * channel_size)
    + @network.conflicts.size * conflict_size
}

// A round is counted in full when it opens. So its offers and its result always have room, and what
// the coordinator has left says nothing about who made an offer.
fn Round.stored_size(self) -> Size {
  row_size + @terms.kept.size * channel_size + @link_count * link_size
}

pub fn is_within_allowance(bands: Bands, rounds: Rounds, coordinator: Str) -> Bool {
  band_ids = bands.all_with_key(it => it.coordinator, coordinator).keys()
  in_rounds = band_ids.sum(id => rounds.sum_by(it => it.band, id))
  bands.sum_by(it => it.coordinator, coordinator) + in_rounds <= allowance_mb * 1_000_000
}

// Whether the change registers or revises a band, or opens a round.
inline fn adds_band_or_round(before: State, after: State) -> Bool {
  not after.bands.all_changes(before.bands, (id, _, _) => before.running_round(id) is not none)
    or not after.rounds.all_changes(before.rounds, (_, old_round, _) => old_round is not none)
}
