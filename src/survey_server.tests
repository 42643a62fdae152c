const one_pier = `{"piers": [{"id": "P1", "loads": ["2026-01-05"]}]}`
const no_loops = `{"loops": []}`

fn upload(id: Str, rise: Str) -> Text {
  legs = `"legs": [{"rise_mm": RISE, "length_m": 30}]`.replace("RISE", rise)
  "\{\"id\": \"{id}\", \"date\": \"2026-02-01\", \"marker\": \"BM1\", {legs}\}"
}

fn fetch_from(bodies: [Str]) -> Viaduct {
  var http = web.FakeHttp { replies: bodies.map(body => web.reply(200, body)) }
  server = SurveyServer { api: web.Client { site: web.site("https://survey.example") } }
  with Http = edit http { server.fetch("V1") }
}

fn failure_from(bodies: [Str]) -> Text {
  _ = fetch_from(bodies) catch e { return e.operator_message() }
  panic("the fetch should have failed")
}

test "every page is read, even after an empty one" {
  viaduct = fetch_from([
    "\{\"loops\": [{upload("L1", "1.25")}], \"next\": \"a\"\}",
    `{"loops": [], "next": "b"}`,
    "\{\"loops\": [{upload("L2", "-3")}], \"next\": null\}",
    one_pier,
  ])
  expect viaduct.loops.map(each => each.legs[0].rise) == [1.25, -3]
  expect viaduct.piers.size == 1 and viaduct.unreadable.is_empty()
}

test "an upload that can't be read is rejected by itself" {
  bad = upload("L1", each("1.255", "10000000.01", "1e400", "null"))
  viaduct = fetch_from(["\{\"loops\": [{bad}, 7, {upload("L2", "1")}]\}", one_pier])
  expect viaduct.loops.size == 1
  expect viaduct.unreadable.map(each => each.loop_id) == [Name("L1"), none]
}

test "an upload that lacks a field is rejected, and nothing is made up for it" {
  field = each("id", "date", "marker", "legs", "rise_mm", "length_m")
  lacking = upload("L1", "1").replace("\"{field}\"", `"other"`)
  viaduct = fetch_from(["\{\"loops\": [{lacking}]\}", one_pier])
  expect viaduct.loops.is_empty()
  expect viaduct.unreadable[0].reason is :unreadable(why) and why.contains(field)
}

test "an answer with no list of loops isn't taken for the last page" {
  answer = each(`{"error": "busy"}`, `{"loops": null}`)
  expect failure_from([`{"loops": [], "next": "a"}`, answer, one_pier]).contains("loops")
}

test "pages that never end are refused" {
  a = `{"loops": [], "next": "a"}`
  expect failure_from([a, `{"loops": [], "next": "b"}`, a]).contains("in a circle")
}

test "a list of piers that could give a false verdict is refused" {
  twice = `{"piers": [{"id": "P1", "loads": []}, {"id": "P1", "loads": ["2026-01-05"]}]}`
  expect failure_from([no_loops, twice]).contains("listed twice")
  expect failure_from([no_loops, `{"piers": []}`]).contains("no piers")
  expect failure_from([no_loops, `{"piers": [{"id": "P1"}]}`]).contains("loads")
  expect failure_from([no_loops, one_pier.replace("01-05", "02-30")]).contains("loads")
}

// ## Names are read exactly

// A piece of a name as it's spelled in JSON, and the UTF-16 unit that it stands for.
const pieces: List<(Text, Int)> = [
  ("P", 0x50),
  ("p", 0x70),
  ("墩", 0x58a9),
  (`\u58a9`, 0x58a9),
  (`\ud840`, 0xd840),
  (`\udcd3`, 0xdcd3),
  (`\udcd7`, 0xdcd7),
  ("\u{fffd}", 0xfffd),
]

// Whether two units are characters, or the halves of one, and neither marks a character as lost.
fn are_whole(first: Int, second: Int) -> Bool {
  (first < 0xd800 and second < 0xd800) or (first is 0xd800..=0xdbff and second is 0xdc00..=0xdfff)
}

type Place = pier | loop_id | unreadable_id | marker | point

// Returns the name that's read when the server sends this spelling, or none if it's refused.
fn name_read(place: Place, spelling: Str) -> Name? {
  sent = match place {
    :pier => upload("L1", "1")
    :loop_id => upload(spelling, "1")
    :unreadable_id => upload(spelling, "null")
    :marker => upload("L1", "1").replace("BM1", spelling)
    :point => upload("L1", "1, \"to\": \"{spelling}\"")
  }

  piers = one_pier.replace("P1", if place == :pier { spelling } else { "P1" })
  viaduct = fetch_from(["\{\"loops\": [{sent}]\}", piers]) catch _ { return none }
  match place {
    :pier => viaduct.piers[0].id
    :loop_id => viaduct.loops.first()?.id
    :unreadable_id => viaduct.unreadable[0].loop_id
    :marker => viaduct.loops.first()?.marker
    :point => (try viaduct.loops.first()).legs[0].to
  }
}

test "two names read alike just when they were sent alike, and a whole one is never refused" {
  var seen = Map<Name, (Int, Int)>()
  place = each(Place.all)
  for (first_spelling, first) in pieces {
    for (second_spelling, second) in pieces {
      if name_read(place, first_spelling + second_spelling) is some(name) {
        if not seen.has(name) { seen[name] = (first, second) }
        expect seen.all((other, units) => (other == name) == (units == (first, second)))
      } else {
        expect not are_whole(first, second)
      }
    }
  }
}

test "a garbled cursor isn't followed, since it would ask for some other page" {
  expect failure_from([`{"loops": [], "next": "a\ud83d"}`]).contains("has a garbled character")
}
