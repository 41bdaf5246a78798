import server/scenarios
import ./scene { Upload, with_city }

test "a page has 50 items, unless it asks for 1 to 200" with scenarios {
  with_city((_, tom) => {
    for minute in 0..52 {
      happened_at = "2026-03-01T12:{minute.zero_pad(2)}:00Z"
      _ = Upload { ..Upload("oak 1 A/B"), happened_at }.record(tom)
    }

    for (path, total) in [("/findings", 51), ("/intersections/oak/visits", 52)] {
      first = tom.get(path)
      expect first.int_at("items.size") == 50 and first.json_at("next") != "null"
      expect tom.get("{path}?limit=200").int_at("items.size") == total
      for limit in [0, 201] { expect tom.get("{path}?limit={limit}").status() == 400 }
    }
  })
}
