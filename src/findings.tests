import server/scenarios
import ./compare { Region }
import ./history
import ./refresh
import ./scene { Upload, with_city }
import ./state { Author, Decision }
import ./states

test "a change between two visits is a finding, unless it's only in the clock" with scenarios {
  with_city((_, tom) => {
    _ = Upload("oak 1 10aaaa/11bbbb", "asc3").record(tom)
    second = Upload("oak 2 27bbbb/28cccc", "asc3").record(tom)
    expect tom.get("/findings").int_at("items.size") == 0

    third = Upload("oak 3 35XcXXX/36cccc", "asc3").record(tom)
    findings = tom.get("/findings")
    expect findings.int_at("items.size") == 1
    expect findings.text_at("items.0.left.visit") == second
    expect findings.text_at("items.0.found.visit") == third
    expect findings.json_at("items.0.ranges") == `[{"start":2,"end":3},{"start":4,"end":7}]`
  })
}

test "a late upload takes its place in the chain, and explains the change" with scenarios {
  with_city((_, tom) => {
    _ = Upload("oak 10 00aaaa/00bbbb", "asc3").record(tom)
    _ = Upload("oak 20 00cccc/00cccc", "asc3").record(tom)
    expect tom.get("/findings").int_at("items.size") == 1

    _ = Upload("oak 15 00bbbb/00cccc", "asc3").record(tom)
    expect tom.get("/findings").int_at("items.size") == 0

    // One that comes before them all can raise a finding at what had been the first.
    _ = Upload("oak 5 00zzzz/00zzzz", "asc3").record(tom)
    expect tom.get("/findings").text_at("items.0.found.happened_at") == "2026-03-10T12:00:00.000Z"
  })
}

test "a change to the ignored regions applies to past visits at once" with scenarios {
  with_city((eve, tom) => {
    _ = Upload("oak 1 10aaaa/10aaaa", "asc3").record(tom)
    _ = Upload("oak 2 20aaaa/20aaaa", "asc3").record(tom)
    _ = eve.put("/models/asc3", `{"ignored":[]}`)
    expect tom.get("/findings").json_at("items.0.ranges") == `[{"start":0,"end":1}]`

    _ = eve.put("/models/asc3", `{"ignored":[{"start":0,"end":1}]}`)
    expect tom.get("/findings").int_at("items.size") == 0
  })
}

test "findings come in pages, latest first, for the city or one intersection" with scenarios {
  with_city((_, tom) => {
    for day in 1..=3 {
      for code in ["oak", "elm"] { _ = Upload("{code} {day} 00aaaa/00bbbb", "asc3").record(tom) }
    }

    first = tom.get("/findings?limit=3")
    second = tom.get("/findings?limit=3&from={first.text_at("next")}")
    expect first.int_at("items.size") == 3 and second.int_at("items.size") == 1
    expect first.text_at("items.0.found.happened_at") == "2026-03-03T12:00:00.000Z"
    expect first.text_at("items.2.found.intersection") == "oak"
    expect second.text_at("items.0.found.intersection") == "elm"
    expect second.json_at("next") == "null"

    at_oak = tom.get("/intersections/oak/findings?limit=1")
    rest = tom.get("/intersections/oak/findings?from={at_oak.text_at("next")}")
    expect rest.int_at("items.size") == 1 and not rest.contains("elm")
    expect tom.get("/intersections/nowhere/findings").status() == 404
    expect tom.get("/findings?from=nothing").status() == 400
  })
}

test "a cursor still gives a time if it's from elsewhere, or its visit is withdrawn"
    with scenarios {
  with_city((eve, tom) => {
    at_oak = [1, 2, 4, 5].map(day => Upload("oak {day} 00aaaa/00bbbb", "asc3").record(tom))
    at_elm = Upload("elm 3 00aaaa/00bbbb", "asc3").record(tom)
    expect eve.post("/visits/{at_oak[2]}/withdrawal", "").status() == 200
    for from in [at_elm, at_oak[2]] {
      for path in ["/findings", "/intersections/oak/findings"] {
        rest = tom.get("{path}?from={from}")
        expect rest.int_at("items.size") == 1 and rest.text_at("items.0.found.visit") == at_oak[1]
      }
    }
  })
}

test "until fingerprints are refreshed, a finding's ranges are exact and its cause is pending" {
  // The first link matches only under the old region, and the second only under the new one.
  var state = states.with_visits([("0a", "1a"), ("2a", "3a"), ("3b", "4b")])
  states.ignore(edit state, [Region { start: 1, end: 2 }])

  items = page(state, none, Wanted {}, work_per_page).items
  expect items.map(item => (item.found.visit, item.cause)) == [("v1", :pending)]
  expect items[0].ranges == [Range { start: 0, end: 1 }]
}

test "a page that runs out of work ends early, and the next goes on from there" {
  state = states.with_visits([("0a", "0a"), ("0b", "0b"), ("0b", "0b"), ("0c", "0c")])
  var pages = List<List<Text>>(), from = ""
  loop {
    current = page(state, none, Wanted { from }, 1)
    pages.push(current.items.map(item => item.found.visit))
    from = current.next else break
  }

  expect pages == [["v3"], [], ["v1"], []]
}

fn ignore_counters(edit state: State, count: Size) {
  states.ignore(edit state, List.filled_by(count, i => Region { start: 2 * i + 2, end: 2 * i + 3 }))
}

test "a page ends early if each of its visits has thousands of regions to sort" {
  var state = states.with_visits(List.filled(50, ("0a", "0a")))
  ignore_counters(edit state, 2_500)
  expect page(state, none, Wanted {}, 100_000).next is not none
}

test "whatever makes its visits costly, a page stops at the one that uses up its work" {
  (size, regions, max_work) = (each(1, 9_000), each(0, 300, 2_500), each(5_000, 30_000))
  (left, changed) = ("a".repeat(size), "b".repeat(size))
  found = if each(false, true) { changed } else { left }
  var state = states.with_visits(List.filled(40, (found[..], left[..])))
  ignore_counters(edit state, regions)
  is_refreshed = each(false, true)
  if is_refreshed { _ = refresh.finish(edit state) }

  // Each visit's regions are loaded, and its files are read unless fingerprints show a match.
  least_each = regions + if is_refreshed and found == left { 0 } else { 2 * size }
  cursor = page(state, none, Wanted {}, max_work).next else "v0"
  passed_over = state.visits.all()
    .values()
    .count(visit => visit.happened_at > history.visit(state, cursor).happened_at)
  expect passed_over * least_each < max_work
}

test "a page keeps to its work when thousands of visits found one file, whatever they left" {
  set_time_limit(120s)
  left = List.filled_by(2_000, i => "0{i}".pad_end(20_000))
  var state = states.with_visits(left.map(file => ("factory", file[..])), each("asc3", "m60"))
  if each(false, true) {
    ignore_counters(edit state, 1)
    _ = refresh.finish(edit state)
  }

  // To read each file that was left would take more than a whole page's work.
  var work = 0
  latest = finding_at(state, "v1999", history.visit(state, "v1999"), Filter {}, edit work)
  expect latest?.matches?.visit == some("v0")
  expect 20_000 < work < 20_000 + 8 * work_per_visit
  expect page(state, none, Wanted { limit: 200 }, work_per_page).items.size == 200
  expect page(state, none, Wanted {}, 10 * work).items.size == 10
}

// Closes the finding of each visit but the first, if all have just this range.
fn close_all(edit state: State, range: Range, verdict: Verdict) {
  eve = Author { id: "e", name: "eve", at: Moment.epoch() }
  for i in 1..state.visits.size() {
    key = key_of("v{i - 1}", "v{i}", [range])
    _ = entries.close(edit state, "v{i}", Decision { key, verdict, note: "order 41" }, eve)
  }
}

test "a cause reads no files when thousands of closings are unintended, or no longer hold" {
  set_time_limit(120s)
  (found, left) = ("1b".pad_end(10_000), "2a".pad_end(10_000))
  var state = states.with_visits(List.filled(2_000, (found[..], left[..])))
  verdict = each(Verdict.all)
  close_all(edit state, Range { start: 1, end: 2 }, verdict)
  if verdict is :intended {
    ignore_counters(edit state, 1)  // This uncovers the first byte.
    _ = refresh.finish(edit state)
  }

  // To read each closing's files would take more than a whole page's work.
  var work = 0
  latest = finding_at(state, "v1999", history.visit(state, "v1999"), Filter {}, edit work)
  expect latest?.matches?.visit == some("v0")
  expect 20_000 < work < 20_000 + 8 * work_per_visit
}

test "a page keeps to its work however many findings are filtered out" {
  (found, left) = ("0b".pad_end(9_000), "0a".pad_end(9_000))
  var state = states.with_visits(List.filled(100, (found[..], left[..])))
  close_all(edit state, Range { start: 1, end: 2 }, :unintended)

  // Each has the least work that it takes to rule a visit out.
  (filter, least_each) = each(
    (Filter { until: Moment.epoch() }, work_per_visit),
    (Filter { status: :open }, work_per_visit),
    (Filter { cause: :other_intersection }, 18_000),
  )

  first = page(state, none, Wanted {}, 50_000, filter)
  last = first.next?.strip_prefix("v")?.to_int() else panic("the page ends early")
  expect first.items.is_empty() and (99 - last) * least_each < 50_000
}

test "a list ends at `since`, without going through the visits before that" {
  state = states.with_visits(List.filled(100, ("0b", "0a")))
  listed = page(state, none, Wanted {}, 1, Filter { since: Moment.epoch() + 99h })
  expect listed.items.size == 1 and listed.next is none
}

// The intersections are visited in turn, a minute apart. `is_factory` says whether the nth visit
// found the factory's file, and whether it left that. Any other file is the intersection's own.
fn large_city(places: Int, visits: Int, is_factory: fn(Int) -> (Bool, Bool)) -> State {
  own = List.filled_by(places, k => "own{k}")
  files = List.filled_by(visits, n => {
    (found, left) = is_factory(n)
    its_own = own[n % places][..]
    (if found { "factory" } else { its_own }, if left { "factory" } else { its_own })
  })

  states.with_visits(files, places: places, apart: 1m, ignored: [])
}

// Follows the city's list to its end, and expects no page to run out of work.
fn list_in_full_pages(state: State, filter: Filter = Filter {}) -> List<Finding> {
  var listed = List<Finding>(), from = ""
  loop {
    current = page(state, none, Wanted { from, limit: 200 }, work_per_page, filter)
    listed.extend(current.items)
    from = current.next else return listed
    expect current.items.size == 200
  }
}

fn Finding.blames_before(self, id: Str) -> Bool {
  @matches is some(seen) and seen.visit == id and seen.side is :before
}

fn Finding.blames_first_visit(self) -> Bool {
  @cause is :older_settings and @blames_before("v{@found.intersection[1..]}")
}

test "pages are full when every tenth visit in a city found the factory's file" {
  set_time_limit(120s)
  listed = list_in_full_pages(large_city(2_001, 50_000, n => (n % 10 == 0, false)))
  expect listed.size == 4_799 and listed.count(it => it.blames_first_visit()) == 402
  expect listed.count(it => it.cause is :other_intersection and it.blames_before("v2000")) == 4_397
}

test "pages are full when every visit found the factory's file, and most left it too" {
  set_time_limit(120s)
  state = large_city(500, 20_000, n => (true, n / 500 % 10 != 0))
  listed = list_in_full_pages(state)
  expect listed.size == 2_000
  expect listed.all(it => it.cause is :older_settings and it.blames_before(it.left.visit))
  expect list_in_full_pages(state, Filter { cause: :other_intersection }).is_empty()
}

test "pages are full when every visit found the factory's file, and none left it" {
  set_time_limit(120s)
  listed = list_in_full_pages(large_city(500, 20_000, _ => (true, false)))
  expect listed.size == 19_500 and listed.all(it => it.blames_first_visit())
}

// This is for the plain model, which reads what a client would.
pub fn page_as_json(
  state: State,
  place: Str?,
  from: Str,
  limit: Int,
  max_work: Int,
  filter: Filter = Filter {},
) -> Text {
  json.encode(page(state, place, Wanted { from, limit }, max_work, filter))
}

// So is this. Whatever the history, a cause takes four sightings, and one's visit and entry.
pub fn expect_quick_causes(state: State) {
  for (id, visit) in state.visits.all_by(it => it.chain).to_list() {
    var work = 0
    model = history.model_of(state, visit.before)
    _ = causes.explain(state, Sighting.of(id, visit, :before), visit, model, edit work)
    expect work <= 6 * work_per_visit
  }
}
