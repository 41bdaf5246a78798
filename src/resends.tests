// Telling an upload that's sent again from a new visit, first with typed times and then with `now`.
import time
import server/scenarios { move_clock, power_loss, start, wait }
import ./scene {
  Upload, hire, is_in_doubt, log_in, record_and_wait, time_of, with_city, withdraw_visit,
}

with scenarios

test "an upload that's sent again is the same visit, and another at that time is refused" {
  with_city((_, tom) => {
    id = Upload {}.record(tom)
    again = Upload {}.send(tom)
    expect again.status() == 200 and again.text_at("id") == id

    for other in [Upload { before: "x" }, Upload { after: "x" }, Upload { model: "m60" }] {
      expect other.send(tom).status() == 409
    }

    expect tom.get("/intersections/oak/visits").int_at("items.size") == 1
  })
}

test "an upload is known by what it says, even if it has an idempotency key" {
  with_city((_, tom) => {
    client = tom.with_header("idempotency-key", "work-order-2027-0042")
    id = Upload {}.record(client)
    again = Upload {}.send(client)
    expect again.status() == 200 and again.text_at("id") == id

    expect Upload { intersection: "elm" }.record(client) != id
  })
}

test "a `now` that's sent again is the same visit, but only from its sender, and for an hour" {
  with_city((eve, tom) => {
    now = Upload("oak now A/B")
    first = now.send(tom)
    wait(1s)
    _ = record_and_wait(tom, "oak now B/C")
    for other in [hire("bo", :technician), eve] {
      expect is_in_doubt(now.send(other), first.text_at("happened_at"))
    }

    power_loss()
    start([])
    later = each(0s, -1h, 59m, 1h, 24h * 400)
    move_clock(later)
    client = log_in("tom")
    again = now.send(client)
    if later < 1h {
      expect again.status() == 200 and again.body == first.body
    } else {
      expect is_in_doubt(again, first.text_at("happened_at"))
    }

    expect client.get("/intersections/oak/visits").int_at("items.size") == 2
    expect client.get("/findings").int_at("items.size") == 0
  })
}

test "a `now` that differs from an earlier one in any fact is a new visit" {
  with_city((eve, tom) => {
    now = Upload("oak now A/B")
    first = record_and_wait(tom, "oak now A/B")
    if each(false, true) { withdraw_visit(eve, first) }
    for other in [
      Upload("elm now A/B"),
      Upload("oak now X/B"),
      Upload("oak now A/X"),
      Upload("oak now B/A"),
      Upload { ..now, extra: [("note", "it went back again")] },
      Upload { ..now, model: "asc3", extra: [("after_model", "m60")] },
      Upload { ..now, extra: [("after_model", "asc3")] },
      Upload("oak 1 A/B"),
    ] {
      expect other.record(tom) != first
      wait(1s)
    }
  })
}

test "a second reset with the same files is refused as `now`, and saved once its time is typed" {
  with_city((_, _) => {
    var ids = List<Text>()
    for visit in ["oak now A/B", "oak now F/B", "oak now B/C"] {
      ids.push(record_and_wait(log_in("tom"), visit))
      move_clock(24h * 7)
    }

    (tom, reset) = (log_in("tom"), Upload("oak now F/B"))
    expect is_in_doubt(reset.send(tom), time_of(tom, ids[1]))
    expect tom.get("/intersections/oak/visits").int_at("items.size") == 3
    typed = Upload { ..reset, happened_at: time.format(Clock.now()) }.record(tom)

    move_clock(24h * 7)
    _ = record_and_wait(log_in("tom"), "oak now B/D")
    findings = log_in("tom").get("/findings")
    expect findings.int_at("items.size") == 2
    for i, (left, found) in [(ids[2], typed), (ids[0], ids[1])] {
      expect findings.text_at("items.{i}.left.visit") == left
      expect findings.text_at("items.{i}.found.visit") == found
      expect findings.text_at("items.{i}.cause") == "unknown_change"
    }
  })
}

test "a visit whose time was typed isn't saved again as `now`, even once it's withdrawn" {
  with_city((eve, tom) => {
    id = Upload("oak 1 A/B").record(tom)
    now = Upload("oak now A/B")
    expect is_in_doubt(now.send(tom), time_of(tom, id))
    expect tom.get("/findings").int_at("items.size") == 0

    withdraw_visit(eve, id)
    for client in [tom, eve] { expect is_in_doubt(now.send(client), time_of(tom, id)) }
    expect tom.get("/intersections/oak/visits").int_at("items.size") == 1
  })
}
