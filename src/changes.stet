// The ways in which the forum's tables change.
part of state

pub fn State.start_topic(edit self, tx: saved_state.Tx, wording: Wording) -> Int {
  id = @posts.size() + 1
  @posts.insert(id, Post { author_id: tx.user_id, wording, written_at: tx.now })
  id
}
