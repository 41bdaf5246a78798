import server/rules
import server/saved_state
import server/saved_state_disk
import server/scenarios { kill, run_command, start }
import ./main
import ./scene { in_march, log_in }
import ./state { database }

// Leaves the data as an earlier release would have, and returns how many marks it had.
pub fn forget(edit state: State) -> Int {
  marked = state.visits.all().to_list().filter(((_, visit)) => visit.stray_version is not none)
  for (id, visit) in marked { state.visits.put(id, Visit { ..visit, stray_version: none }) }
  marked.size
}

fn forget_saved() {
  with saved_state.Store = saved_state_disk.open(database) {
    Console.print("{database.change(rules.no_caller(), (state, _) => forget(edit state))}")
  }
}

fn serve_or_forget() -> u8 {
  if Env.args().is_empty() { return main.main() }

  forget_saved() catch _ { return 1 }
  0
}

fn stop_and_forget() -> Int {
  kill()
  scenarios.set_disk_fault(:ok)
  outcome = run_command("forget")
  expect outcome.exit_code == 0
  outcome.stdout.trim().to_int() else panic("it prints a count")
}

test "older data gets its marks at the start, and has the same findings even if the disk is full"
    with scenarios {
  first_admin = ["ADMIN_NAME=root", "ADMIN_PASSWORD=root password"]
  scenarios.run(serve_or_forget, settings: first_admin, () => {
    root = log_in("root")
    _ = root.put("/intersections/oak", `{"name":"A street"}`)
    _ = root.put("/models/m60", `{"ignored":[]}`)
    for visit in ["oak 1 F/A", "oak 2 F/B", "oak 3 F/C", "oak 4 C/C"] {
      _ = in_march(visit).record(root)
    }

    listed = root.get("/findings").body
    expect stop_and_forget() == 2

    is_full = each(false, true)
    if is_full { scenarios.set_disk_fault(:full) }
    start([])
    expect root.get("/findings").body == listed
    expect stop_and_forget() == if is_full { 0 } else { 2 }
  })
}

// This is for the plain model's histories, which make and unmake strays in every way.
pub fn are_all_marked(state: State) -> Bool {
  visits = state.visits.all_by(it => it.chain).to_list()
  visits.all(((id, visit)) => visit.stray_version == mark_for(state, id, visit))
}
