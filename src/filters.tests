import json
import server/scenarios { TestClient }
import ./scene { Upload, close_as, place_and_day, with_city }

with scenarios

// oak 2 is closed and unknown, oak 3 is open and older, and elm 4 is open and from elsewhere.
fn with_findings(steps: fn(TestClient)) {
  with_city((eve, tom) => {
    visits = ["oak 1 A/A", "oak 2 B/C", "oak 3 B/C", "elm 1 E/E", "elm 4 B/E"]
    close_as(eve, visits.map(visit => Upload(visit).record(tom))[1], "intended")
    steps(tom)
  })
}

// Follows the cursors, and returns the place and day of each finding.
fn listed(client: TestClient, query: Str, path: Str = "/findings") -> List<Text> {
  var found = List<Text>(), from = ""
  loop {
    page = json.parse(client.get("{path}?{query}&from={from}").body)
    for finding in page.at("items").items() { found.push(place_and_day(finding.at("found"))) }
    from = page.at("next").opt_text() else return found
  }
}

test "findings are filtered by status and by cause" {
  with_findings(tom => {
    expect listed(tom, "") == ["elm 4", "oak 3", "oak 2"]
    expect listed(tom, "status=open") == ["elm 4", "oak 3"]
    expect listed(tom, "status=open&limit=1") == ["elm 4", "oak 3"]
    expect listed(tom, "status=closed") == ["oak 2"]
    expect listed(tom, "cause=unknown_change") == ["oak 2"]
    expect listed(tom, "cause=pending") == []
    expect listed(tom, "status=closed&cause=older_settings") == []
    expect listed(tom, "status=open", "/intersections/oak/findings") == ["oak 3"]
  })
}

test "a finding at the time `since` is listed, and one at `until` isn't" {
  with_findings(tom => {
    expect listed(tom, "since=2026-03-03T12:00:00Z&until=2026-03-04T12:00:00Z") == ["oak 3"]
    expect listed(tom, "since=2026-03-04T12:00:00Z&until=2026-03-03T12:00:00Z") == []
    expect listed(tom, "since=2026-03-03T07:00:00.000001-05:00") == ["elm 4"]
    expect listed(tom, "until=2026-03-03T13:00:00.000001%2B01:00") == ["oak 3", "oak 2"]
    expect listed(tom, "since=0000-01-01T00:00:00Z&until=9999-12-31T23:59:59.999999999Z").size == 3
  })
}

test "a bad value or an unknown parameter is refused" {
  with_city((_, tom) => {
    for query in [
      "status=done",
      "status=",
      "status=open&status=closed",
      "cause=intended",
      "cause",
      "since=2026-03-03",
      "since=",
      "since=now",
      "until=now",
      "until=2026-03-03T12:00:00",
      "until=1772539200",
      "staus=open",
      "Status=open",
      "status=open&x",
      "=open",
    ] {
      for path in ["/findings", "/intersections/oak/findings"] {
        expect tom.get("{path}?{query}").status() == 400
      }
    }
  })
}
