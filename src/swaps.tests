import server/saved_state
import server/saved_state_disk
import server/scenarios { kill, run_command, start }
import server/scenarios_disk { disk_store_rows }
import ./main
import ./scene { Upload, in_march, log_in, with_city, withdraw_visit }

test "a withdrawal that makes a swap works when the disk is full" with scenarios {
  with_city((eve, tom) => {
    _ = in_march("oak 1 A/A").record(tom)
    replaced = Upload { ..in_march("oak 2 A/B"), extra: [("after_model", "asc3")] }.record(tom)
    _ = Upload { ..in_march("oak 3 B/B"), model: "asc3" }.record(tom)
    expect disk_store_rows("swaps").is_empty()

    scene.fill_disk(tom)
    withdraw_visit(eve, replaced)
    expect disk_store_rows("swaps").size == 1
  })
}

fn forget_swaps() {
  with saved_state.Store = saved_state_disk.open(database) {
    database.change(rules.no_caller(), (state, _) => state.swaps.clear())
  }
}

// With the argument "forget", this leaves the data as an earlier release would have.
fn serve_or_forget() -> u8 {
  if Env.args().is_empty() { return main.main() }

  forget_swaps() catch _ { return 1 }
  0
}

test "older data gets its fingerprints at the start, and is served even if the disk is full"
    with scenarios {
  first_admin = ["ADMIN_NAME=root", "ADMIN_PASSWORD=root password"]
  scenarios.run(serve_or_forget, settings: first_admin, () => {
    root = log_in("root")
    _ = root.put("/intersections/oak", `{"name":"Oak"}`)
    for code in ["asc3", "m60"] { _ = root.put("/models/{code}", `{"ignored":[]}`) }
    ids = ["oak 1 F/A", "oak 2 F/B", "oak 3 F/C"].map(visit => {
      Upload { ..in_march(visit), extra: [("after_model", "asc3")] }.record(root)
    })

    kill()
    expect run_command("forget").exit_code == 0
    expect disk_store_rows("swaps").is_empty()

    is_full = each(false, true)
    if is_full {
      scenarios.main_host().edit_disk(disk => { disk.free_bytes = 0 })
    }

    start([])
    expect disk_store_rows("swaps").size == if is_full { 0 } else { 2 }
    expect root.get("/findings").text_at("items.0.matches.visit") == ids[0]
  })
}

// This is for the plain model's histories, which make swaps in every way.
pub fn are_all_saved(state: State) -> Bool { all_missing(state).is_empty() }
