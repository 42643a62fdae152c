// The survey server and the marker server, as one fake. A test changes what they hold through
// `Peers`.
import json
import time { Date }
import server/scenarios { FakeResponse, PeerRequest, Peers }
import ../fixtures { day }
import ../leveling { Loop }
import ../markers { Kind, Revision }
import ../screening { Pier }
import ../units { Height }
import ./viaducts { usual_loops, usual_piers }

const first_survey = Revision { number: 1, kind: :survey, surveyed: day(0), height: 9000 }

// They start with the usual viaduct.
pub shared type Servers {
  pub piers: List<Pier> = usual_piers,
  pub first_pier_id: Text = `"P1"`,  // how the list of piers spells P1 in JSON
  pub loops: List<Loop> = usual_loops,
  pub raw_uploads: List<Text> = [],  // JSON that's sent as it is, on a last page of its own
  // the last part of a path, a cursor or a marker whose answers break off
  pub cut_short: Text = "",
  pub tokenless: Text = "",  // a server that needs no token
  pub revisions: Map<Text, List<Revision>> = Map.of_pairs([("BM1", [first_survey])]),  // by marker
  pub marker_answers: Map<Text, FakeResponse> = Map(),  // by marker
  pub nexts: Map<Text, Text> = Map(),  // the JSON that's added as `next`, for "piers" or by marker
}

fn Servers.list_answer(self, name: Str, body: Str) -> FakeResponse {
  next = @nexts.get(name) else return answer(body)
  answer("{body.trim_suffix("\}")}, \"next\": {next} \}")
}

pub Servers is Peers {
  fn respond(edit self, request: PeerRequest) -> FakeResponse {
    // Neither server ever gets the other's token.
    if request.peer == @tokenless {
      expect request.header("authorization") is none
    } else {
      expect request.header("authorization") == "Bearer {request.peer}-token"
    }

    if request.route.last() == @cut_short or request.query.any((_, value) => value == @cut_short) {
      return answer(`{"piers": [], "loops": [], "revisions": []`)
    }

    match request.route {
      ["GET", "viaducts", "V1", "piers"] => {
        body = json.object().put("piers", @piers).finish().replace(`"P1"`, @first_pier_id)
        @list_answer("piers", body)
      }
      ["GET", "viaducts", "V1", "loops"] if request.query.get("cursor") == "raw" => {
        answer("\{\"loops\": [{@raw_uploads.join(",")}]\}")
      }
      ["GET", "viaducts", "V1", "loops"] => {
        start = request.query.get("cursor")?.to_int() else 0
        var page = json.object().put("loops", copy @loops[start..].first_items(3))
        if start + 3 < @loops.size {
          page = page.put("next", "{start + 3}")
        } else if not @raw_uploads.is_empty() {
          page = page.put("next", "raw")
        }

        answer(page.finish())
      }
      ["GET", "revisions"] => {
        name = request.query.get("marker") else panic("a marker is asked for by name")
        if @marker_answers.get(name) is some(sent) { return sent }
        revisions = @revisions.get(name) else []
        @list_answer(name, json.object().put("revisions", revisions).finish())
      }
      else => FakeResponse { status: 404 }
    }
  }
}

pub fn answer(body: Str) -> FakeResponse { FakeResponse { body } }

with Peers = Servers {}

// Publishes a figure for the marker's survey on that date, under the next number.
pub fn publish(marker: Str, surveyed: Date, height: Height, kind: Kind = :survey) {
  number = (Peers.revisions.get(marker)?.size else 0) + 1
  Peers.revisions.get_or_insert(marker, []).push(Revision { number, kind, surveyed, height })
}
