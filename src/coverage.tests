// This is for the plain model's histories, which close findings before, during and after a refresh.
pub fn is_all_saved(state: State) -> Bool {
  state.visits.all_by(it => it.chain).to_list().all(((id, visit)) => {
    (number, entry) = entries.latest(state, id) else return true
    model = history.model_of(state, visit.before)
    entry.closing is none or saved(state, id, number, model) is not none
  })
}
