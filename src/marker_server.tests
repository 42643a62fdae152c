import ./fixtures { day }

const surveyed = `{"number": 1, "kind": "survey", "surveyed": "2026-01-01", "height_mm": 500}`
const corrected = `{"number": 2, "kind": "clerical", "surveyed": "2026-01-01", "height_mm": 5.25}`

// Fetches the marker of two loops, from a server that answers only once.
fn fetch_from(name: Name, revisions: [Str]) -> Marker {
  var http = web.FakeHttp {
    replies: [web.reply(200, "\{\"revisions\": [{revisions.join(",")}]\}")],
  }

  server = MarkerServer { api: web.Client { site: web.site("https://markers.example") } }
  upload = Loop { id: "L1", date: day(0), marker: name, legs: [] }
  found = with Http = edit http { server.fetch([upload, upload]) }
  expect http.sent.size == 1
  found[name]
}

test "a marker is fetched once, with its corrections" {
  expect fetch_from("BM1", [surveyed, corrected]).height_on(day(0)) == 5.25
}

test "any name can be asked for, and an unknown marker has no height" {
  name = Name(each("..", "a/../b", "a&b=c#d", " ", "\n", "水准点1"))
  expect fetch_from(name, []).height_on(day(0)) is none
}

test "a revision that can't be placed is refused" {
  expect fetch_from("BM1", [corrected]) fails error.Error { .. }
  expect fetch_from("BM1", [surveyed, corrected.replace("clerical", "other")]) fails error.Error {
    ..,
  }
}

test "a revision that lacks a field is refused, and nothing is made up for it" {
  field = each("number", "kind", "surveyed", "height_mm")
  lacking = corrected.replace("\"{field}\"", `"other"`)
  expect fetch_from("BM1", [surveyed, lacking]) fails error.Error { .. }
}
