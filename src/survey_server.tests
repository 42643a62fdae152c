const one_pier = `{"piers": [{"id": "P1", "loads": ["2026-01-05"]}]}`
const no_loops = `{"loops": []}`

fn upload(id: Str, rise: Str) -> Text {
  legs = `"legs": [{"rise_mm": RISE, "length_m": 30}]`.replace("RISE", rise)
  "\{\"id\": \"{id}\", \"date\": \"2026-02-01\", \"marker\": \"BM1\", {legs}\}"
}

fn fetch_from(bodies: [Str]) -> Surveys {
  var http = web.FakeHttp { replies: bodies.map(body => web.reply(200, body)) }
  server = SurveyServer { api: web.Client { site: web.site("https://survey.example") } }
  with Http = edit http { server.fetch("V1") }
}

fn failure_from(bodies: [Str]) -> Text {
  _ = fetch_from(bodies) catch e { return e.operator_message() }
  panic("the fetch should have failed")
}

test "every page is read, even after an empty one" {
  surveys = fetch_from([
    "\{\"loops\": [{upload("L1", "1.25")}], \"next\": \"a\"\}",
    `{"loops": [], "next": "b"}`,
    "\{\"loops\": [{upload("L2", "-3")}], \"next\": null\}",
    one_pier,
  ])
  expect surveys.loops.map(each => each.legs[0].rise) == [1.25, -3]
  expect surveys.piers.size == 1 and surveys.unreadable.is_empty()
}

test "an upload that can't be read is rejected by itself" {
  bad = upload("L1", each("1.255", "10000000.01", "1e400", "null"))
  surveys = fetch_from(["\{\"loops\": [{bad}, 7, {upload("L2", "1")}]\}", one_pier])
  expect surveys.loops.size == 1
  expect surveys.unreadable.map(each => each.loop_id) == [Name("L1"), none]
}

test "pages that never end are refused" {
  a = `{"loops": [], "next": "a"}`
  expect failure_from([a, `{"loops": [], "next": "b"}`, a]).contains("in a circle")
}

test "a list of piers that could give a false verdict is refused" {
  twice = `{"piers": [{"id": "P1", "loads": []}, {"id": "P1", "loads": ["2026-01-05"]}]}`
  expect failure_from([no_loops, twice]).contains("listed twice")
  expect failure_from([no_loops, `{"piers": []}`]).contains("no piers")
  expect failure_from([no_loops, `{"piers": [{"id": "P1"}]}`]).contains("loads")
  expect failure_from([no_loops, one_pier.replace("01-05", "02-30")]).contains("loads")
}
