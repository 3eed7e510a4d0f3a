// These tests run the real server, and ask its lists for pages of different sizes.
import server/scenarios { Reply }
import ./clients {
  add_rover, ann_on_january_7, items, post_reading, refusal, register, with_server,
}

with scenarios

test "a page has 100 items unless it's given a limit" {
  with_server(() => {
    ann = ann_on_january_7()
    (id, rover) = add_rover(ann, "2008-01-01")
    for seconds in 0..=100 { expect post_reading(rover, 404, seconds).status() == 201 }
    for list in ["readings", "near-end"] {
      first = ann.get("/receivers/{id}/{list}")
      expect seconds_on(first, list) == List.filled_by(100, i => 100 - i)
      second = ann.get("/receivers/{id}/{list}?from={first.text_at("next")}")
      expect seconds_on(second, list) == [0] and second.json_at("next") == "null"
    }
  })
}

fn seconds_on(page: Reply, list: Str) -> List<Int> {
  items(page, "readings").map(item => {
    reading = if list == "near-end" { item.at("reading") } else { item.root() }
    reading.at("seconds").int()
  })
}

test "each list takes a limit from 1 to 1000" {
  with_server(() => {
    ann = ann_on_january_7()
    id = register(ann, "2008-01-01").text_at("id")
    lists: List<Text> = [
      "/receivers",
      "/receivers/{id}/readings",
      "/receivers/{id}/corrections",
      "/receivers/{id}/near-end",
      "/near-end",
    ]
    for list in lists {
      for limit in [0, 1001] {
        expect refusal(ann.get("{list}?limit={limit}")) == (400, "bad_request")
      }

      for limit in [1, 1000] { expect ann.get("{list}?limit={limit}").status() == 200 }
    }
  })
}
