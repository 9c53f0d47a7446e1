// How much one account may store. Everything stays in memory and nothing can be deleted, so a limit
// on rows isn't enough: a small request can open a round that has thousands of offers and
// settlements. The sizes are estimates in bytes, on the high side.
part of state

pub const allowance_mb = 200

const row_size = 1_000
const channel_size = 16
const conflict_size = 50

// For a link in a band or a cutover, or for its offer and its settlement in a round.
const link_size = 500

fn Band.stored_size(self) -> Size {
  row_size
    + @network.links.sum(link => link_size + link.usable_channels.size * channel_size)
    + @network.conflicts.size * conflict_size
}

// A round is counted in full when it opens. So its offers and its result always have room, and what
// the coordinator has left says nothing about who made an offer.
fn Round.stored_size(self) -> Size {
  row_size + @terms.kept.size * channel_size + @link_count * link_size
}

// So is a cutover when it starts, and no report makes it larger.
fn cutover_size(cutover: Cutover) -> Size { cutover.links.size * link_size }

pub fn is_within_allowance(
  bands: Bands,
  rounds: Rounds,
  cutovers: Cutovers,
  coordinator: Str,
) -> Bool {
  band_ids = bands.all_with_key(it => it.coordinator, coordinator).keys()
  in_rounds = band_ids.sum(id => rounds.sum_by(it => it.band, id))
  in_cutovers = band_ids.sum(id => cutovers.sum_by(it => it.band, id))
  bands.sum_by(it => it.coordinator, coordinator) + in_rounds + in_cutovers
    <= allowance_mb * 1_000_000
}
