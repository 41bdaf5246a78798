// Runs generated actions on the server and on a slow, plain model that's written from the spec,
// and compares their findings and replacement files. The model calls none of the server's code.
import json { Json }
import random
import server/scenarios { TestClient, kill, start, wait }
import ./scene { Upload, with_city }

const places: List<Text> = ["oak", "elm"]
const kinds: List<Text> = ["asc3", "m60"]

data File { kind: Text, bytes: List<u8>, is_approved: Bool = false }

// what it found, then what it left
data Call { id: Text, place: Text, day: Int, files: List<File> }
data City { calls: List<Call>, ignored: Map<Text, List<Int>> }

fn City.changed_bytes(self, left: File, found: File) -> List<Int> {
  ignored = @ignored.get(found.kind) else panic("both kinds are defined")
  [0, 1, 2, 3].filter(at => not ignored.has(at) and left.bytes.get(at) != found.bytes.get(at))
}

// Returns a line for each finding, sorted.
fn City.findings(self) -> List<Text> {
  var lines = List<Text>()
  for call in @calls {
    earlier = @calls.filter(other => other.day < call.day)
    last =
      earlier.filter(other => other.place == call.place).max_by(other => other.day) else continue
    found = call.files[0]
    changed = @changed_bytes(last.files[1], found)
    if changed.is_empty() { continue }

    sources = earlier.filter(other => {
      other.files.any(file => file.kind == found.kind and @changed_bytes(file, found).is_empty())
    })

    cause = if sources.any(other => other.place == call.place) {
      "older_settings"
    } else if sources.is_empty() {
      "unknown_change"
    } else {
      "other_intersection"
    }

    lines.push("{last.id} to {call.id}: {cause} {changed}")
  }

  lines.sorted()
}

fn City.replacement(self, place: Str, kind: Str) -> List<u8>? {
  var latest: List<u8>? = none
  for call in @calls.sorted_by(call => call.day) {
    for file in call.files {
      if call.place == place and file.kind == kind and file.is_approved { latest = file.bytes }
    }
  }

  latest
}

fn served_findings(client: TestClient) -> List<Text> {
  var lines = List<Text>(), from = ""
  loop {
    page = json.parse(client.get("/findings?limit=3&from={from}").body)
    for item in page.at("items").items() {
      var changed = List<Int>()
      for range in item.at("ranges").items() {
        for at in range.at("start").int()..range.at("end").int() { changed.push(at) }
      }

      (left, found) = (item.at("left").at("visit").text(), item.at("found").at("visit").text())
      lines.push("{left} to {found}: {item.at("cause").text()} {changed}")
    }

    from = page.at("next").opt_text() else return lines.sorted()
  }
}

// There are few possible files and days, so that matches and ties are common.
fn any_file(edit rng: random.Rng) -> File {
  kind = kinds[if rng.below(5) == 0 { 1 } else { 0 }]
  size = if rng.below(4) == 0 { 3 } else { 4 }
  File { kind, bytes: List.filled_by(size, _ => u8(rng.below(2))) }
}

fn upload(edit city: City, edit rng: random.Rng, client: TestClient) {
  (place, day) = (places[rng.below(2)], 10 + rng.below(12))
  (before, after) = (any_file(edit rng), any_file(edit rng))
  happened_at = "2027-02-{day}T12:00:00Z"
  reply = Upload {
    intersection: place,
    happened_at,
    model: before.kind,
    before: before.bytes,
    after: after.bytes,
    extra: [("after_model", after.kind)],
  }.send(client)

  if city.calls.first_where(call => call.place == place and call.day == day) is some(taken) {
    is_repeat = taken.files.map(file => File { ..file, is_approved: false }) == [before, after]
    expect reply.status() == if is_repeat { 200 } else { 409 }
  } else {
    expect reply.status() == 201
    city.calls.push(Call { id: reply.text_at("id"), place, day, files: [before, after] })
  }
}

fn set_ignored(edit city: City, edit rng: random.Rng, engineer: TestClient) {
  kind = kinds[rng.below(2)]
  ignored = [3, 0, 2, 1].filter(_ => rng.below(3) == 0)
  regions = ignored.map(at => "\{\"start\":{at},\"end\":{at + 1}}").join(",")
  expect engineer.put("/models/{kind}", "\{\"ignored\":[{regions}]}").status() == 200
  city.ignored[kind] = ignored
}

fn toggle_approval(edit city: City, edit rng: random.Rng, engineer: TestClient) {
  edit call = city.calls[rng.below(city.calls.size)]
  side = rng.below(2)
  path = "/visits/{call.id}/files/{["before", "after"][side]}/approval"
  edit file = call.files[side]
  file.is_approved = not file.is_approved
  expect engineer.call(if file.is_approved { "PUT" } else { "DELETE" }, path, "").status() == 200
}

test "the server agrees with a plain model" (seed: u64) with scenarios {
  set_time_limit(120s)
  with_city((eve, tom) => {
    var rng = random.new(seed)
    var city = City { calls: [], ignored: Map.of_pairs([("asc3", [0, 1]), ("m60", [])]) }
    for _ in 0..8 {
      for _ in 0..2 { upload(edit city, edit rng, tom) }
      toggle_approval(edit city, edit rng, eve)
      if rng.below(2) == 0 { set_ignored(edit city, edit rng, eve) }
      if rng.below(4) == 0 {
        at = rng.below(city.calls.size)
        expect eve.post("/visits/{city.calls[at].id}/withdrawal", "").status() == 200
        city.calls.remove(at)
      }

      if rng.below(8) == 0 {
        kill()
        start([])
      }

      wait(2s)  // for the fingerprints to be refreshed
      expect served_findings(tom) == city.findings()
      for place in places {
        for kind in kinds {
          reply = tom.get("/intersections/{place}/replacement?model={kind}")
          expected = city.replacement(place, kind)
          expect if expected is some(bytes) {
            reply.bytes() == bytes
          } else {
            reply.status() == 404
          }
        }
      }
    }
  })
}
