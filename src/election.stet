// One monitor's part in electing the leader of each epoch's failover. It survives a restart.
import ./layout { Layout, MonitorId }
import ./transactions { Epoch }

pub type Election {
  pub readonly id: MonitorId,
  pub readonly layout: Layout,
  pub readonly epoch: Epoch = 0,        // The latest that it has voted in.
  choice: MonitorId? = none,            // Its vote in that epoch.
  pub readonly supporters: List<Bool>,  // Which monitors have voted for it in that epoch.
  // All it has cast.
  pub readonly votes: ProofOnly<SpecMap<Epoch, MonitorId>> = proof_only(SpecMap()),
}
  claim @supporters.size == @layout.monitor_count
  claim every epoch: Epoch {
    if @votes.has(epoch) { 0 < epoch <= @epoch }
  }
  claim if @choice is some(choice) { @votes.get(@epoch) == choice }

pub fn Election.new(id: MonitorId, layout: Layout) -> Election {
  Election { id, layout, supporters: List.filled(layout.monitor_count, false) }
}

// Returns whether the candidate has its vote. A candidate may ask again, if the answer was lost.
pub fn Election.vote_for(edit self, candidate: MonitorId, epoch: Epoch) -> Bool {
  if epoch > @epoch {
    @epoch = epoch
    @choice = candidate
    @votes = proof_only(@votes.with_entry(epoch, candidate))
    @supporters = List.filled(@layout.monitor_count, false)
  }

  epoch == @epoch and @choice == candidate
}

// Stands in an epoch after `latest_seen`, and votes for itself.
pub fn Election.stand(edit self, latest_seen: Epoch) {
  epoch = max(latest_seen, @epoch) + 1
  if @vote_for(@id, epoch) { @note_support(@id, epoch) }
}

// Whether its latest vote was for itself, in this epoch.
pub fn Election.stood_in(self, epoch: Epoch) -> Bool { @epoch == epoch and @choice == @id }

pub fn Election.note_support(edit self, voter: MonitorId, epoch: Epoch) {
  if epoch == @epoch { @supporters[voter] = true }
}

pub fn Election.support(self) -> Int { @supporters.count(supports => supports) }

pub fn Election.is_won(self) -> Bool { @layout.is_majority(@support()) }
