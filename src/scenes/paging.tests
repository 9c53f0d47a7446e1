// Lists of bands and rounds, a page at a time.
import server/scenarios
import ./set_up { Person, register_valley, valley_json, with_server }

with scenarios

// Reads a list of three rows, two at a time, and returns their paths. `rows` is the list's field.
fn read_in_twos(reader: Person, list: Str, rows: Str) -> List<Text> {
  first = reader.client.get("{list}?limit=2")
  second = reader.client.get("{list}?limit=2&from={first.text_at("next").percent_encode()}")
  expect first.int_at("{rows}.size") == 2
  expect second.int_at("{rows}.size") == 1 and second.json_at("next") == "null"
  [(first, 0), (first, 1), (second, 0)].map(
    ((page, at)) => "{list}/{page.text_at("{rows}.{at}.id")}"
  )
}

test "rounds are listed newest first, and each page goes on from the last" {
  with_server(() => {
    cast = register_valley()
    var rounds = List<Text>()
    for _ in 0..3 {
      round = cast.open_round()
      expect cast.cora.cancel_round(round).status() == 200
      rounds.push(round)
    }

    expect read_in_twos(cast.ann, "{cast.band}/rounds", "rounds") == rounds.reversed()
  })
}

test "the pages of an operator's bands have each band once" {
  with_server(() => {
    cast = register_valley()
    var bands: List<Text> = [cast.band]
    for _ in 0..2 {
      bands.push(cast.cora.register(valley_json(cast.ann, cast.bo)))
    }

    expect read_in_twos(cast.ann, "/bands", "bands").sorted() == bands.sorted()
  })
}

test "a page has from 1 to 200 rows" {
  with_server(() => {
    cast = register_valley()
    for list in ["/bands", "{cast.band}/rounds"] {
      for (limit, status) in [(0, 400), (1, 200), (200, 200), (201, 400)] {
        expect cast.ann.client.get("{list}?limit={limit}").status() == status
      }
    }
  })
}
