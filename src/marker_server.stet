// The server that publishes the heights of reference markers, and the corrections to them.
import error
import json { Json }
import tasks
import web
import ./leveling { Loop }
import ./markers { Marker, Revision }
import ./paging { has_another_page }
import ./units { Name }

pub data MarkerServer { api: web.Client }

data RevisionList is Json { revisions: List<Revision>, next: json.Tree? }

// Returns the marker of every loop. Each is fetched just once, so that a correction that's
// published meanwhile applies to all of its loops or to none.
pub fn MarkerServer.fetch(self, loops: [Loop]) -> Map<Name, Marker> {
  claim if succeeds { web.Client.get_json never failed }

  names = Set.of(loops.map(upload => upload.marker)).keys()
  Map.of_pairs(tasks.map(names, max_tasks: 8, name => (name, @marker(name))))
}

// The name is in the query, where it can be anything that a surveyor typed. A marker that the
// server doesn't know has no revisions, so a 404 is a failure like any other.
fn MarkerServer.marker(self, name: Name) -> Marker {
  // The revisions are all of one answer that had no other page.
  claim if succeeds {
    any web.Client.get_json<RevisionList>(_, _) returned sent {
      result.revisions == sent.revisions and sent.next is none | some(:null)
    }
  }

  list = @api.get_json<RevisionList>("/revisions?marker={name}") catch e {
    fail error.with_context(e, "marker {name}")
  }

  if has_another_page(list.next) {
    fail error.other("the list of revisions for marker {name} has another page")
  }

  Marker.of(list.revisions) else fail error.other(
    "marker {name} has two revisions with one number, or a correction to a survey that isn't listed"
  )
}
