import server/rules
import server/saved_state
import server/saved_state_disk
import server/scenarios { TestClient, kill, run_command, start }
import ./main
import ./scene { Upload, in_march, log_in, withdraw_visit }
import ./state { database }

// Leaves the data as an earlier release would have, and prints how many fingerprints it had.
fn forget_swaps() {
  with saved_state.Store = saved_state_disk.open(database) {
    Console.print("{database.state().swaps.size()}")
    database.change(rules.no_caller(), (state, _) => state.swaps.clear())
  }
}

fn serve_or_forget() -> u8 {
  if Env.args().is_empty() { return main.main() }

  forget_swaps() catch _ { return 1 }
  0
}

fn stop_and_forget() -> Int {
  kill()
  scenarios.set_disk_fault(:ok)
  outcome = run_command("forget")
  expect outcome.exit_code == 0
  outcome.stdout.trim().to_int() else panic("it prints a count")
}

fn with_admin(steps: fn(TestClient)) {
  first_admin = ["ADMIN_NAME=root", "ADMIN_PASSWORD=root password"]
  scenarios.run(serve_or_forget, settings: first_admin, () => {
    root = log_in("root")
    for code in ["oak", "ash"] { _ = root.put("/intersections/{code}", `{"name":"A street"}`) }
    for code in ["asc3", "m60"] { _ = root.put("/models/{code}", `{"ignored":[]}`) }
    steps(root)
  })
}

// The visit finds an m60, and leaves an asc3.
fn replacing(visit: Str) -> Upload {
  Upload { ..in_march(visit), extra: [("after_model", "asc3")] }
}

test "a withdrawal that makes a swap works when the disk is full" with scenarios {
  with_admin(root => {
    _ = in_march("oak 1 A/A").record(root)
    replaced = replacing("oak 2 A/B").record(root)
    _ = Upload { ..in_march("oak 3 B/B"), model: "asc3" }.record(root)

    scene.fill_disk(root)
    withdraw_visit(root, replaced)
    expect stop_and_forget() == 1
  })
}

test "older data gets its fingerprints at the start, and is served even if the disk is full"
    with scenarios {
  with_admin(root => {
    ids = ["oak 1 F/A", "oak 2 F/B", "oak 3 F/C"].map(visit => replacing(visit).record(root))
    expect stop_and_forget() == 2

    is_full = each(false, true)
    if is_full { scenarios.set_disk_fault(:full) }
    start([])
    expect root.get("/findings").text_at("items.0.matches.visit") == ids[0]
    expect stop_and_forget() == if is_full { 0 } else { 2 }
  })
}

// This is for the plain model's histories, which make swaps in every way.
pub fn are_all_saved(state: State) -> Bool { all_missing(state).is_empty() }
