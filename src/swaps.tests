import server/scenarios
import server/scenarios_disk { disk_store_rows }
import ./scene { Upload, in_march, with_city, withdraw_visit }

test "a withdrawal that makes a swap works when the disk is full" with scenarios {
  with_city((eve, tom) => {
    _ = in_march("oak 1 A/A").record(tom)
    replaced = Upload { ..in_march("oak 2 A/B"), extra: [("after_model", "asc3")] }.record(tom)
    _ = Upload { ..in_march("oak 3 B/B"), model: "asc3" }.record(tom)
    expect disk_store_rows("swaps").is_empty()

    scene.fill_disk(tom)
    withdraw_visit(eve, replaced)
    expect disk_store_rows("swaps").size == 1
  })
}

// This is for the plain model's histories, which make swaps in every way.
pub fn are_all_saved(state: State) -> Bool {
  state.visits.all().values().all(visit => {
    visit.withdrawn is not none or missing_before(state, visit) is none
  })
}
