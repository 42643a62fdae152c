// The server that holds a viaduct's piers, and the loops that its surveyors have uploaded.
import error
import json { Json, RawJson }
import web
import ./leveling { Loop }
import ./paging { has_another_page }
import ./screening { Pier, Rejection, Viaduct }
import ./units { Name }

pub data SurveyServer { api: web.Client }

data PierList is Json { piers: List<Pier>, next: json.Tree? }

// Each loop is decoded by itself, so that one surveyor's bad upload can't hold up the report.
data LoopPage is Json { loops: List<RawJson>, next: Name? }
data Identified is Json { id: Name }

spec fn are_fit_to_judge(piers: [Pier]) -> Bool {
  piers.size > 0 and piers.all_distinct(pier => pier.id)
}

pub fn SurveyServer.fetch(self, viaduct_id: Str) -> Viaduct {
  // **Fetched in full.** No call failed, and the pages were read until one had no next.
  claim if succeeds { web.Client.get_json never failed }
  claim if succeeds {
    any web.Client.get_json<LoopPage>(_, _) returned page { page.next is none }
  }

  // The piers are all of one answer that had no other page.
  claim if succeeds {
    any web.Client.get_json<PierList>(_, _) returned sent {
      result.piers == sent.piers and sent.next is none | some(:null)
    }
  }

  claim if succeeds { are_fit_to_judge(result.piers) }

  var viaduct = Viaduct { piers: [], loops: [] }
  @for_each_upload(viaduct_id, raw => {
    viaduct.loops.push(raw.decode<Loop>()) catch e {
      loop_id = json.try_decode<Identified>(raw.text())?.id
      viaduct.unreadable.push(Rejection { loop_id, reason: :unreadable("{e}") })
    }
  })

  // The piers come last, so that a load that's recorded while the pages are read isn't missed.
  viaduct.piers = @piers(viaduct_id)
  viaduct
}

fn SurveyServer.for_each_upload(self, viaduct_id: Str, handle: fn(RawJson)) {
  claim if succeeds {
    any web.Client.get_json<LoopPage>(_, _) returned sent { sent.next is none }
  }

  var page = @api.get_json<LoopPage>("/viaducts/{viaduct_id}/loops"), cursors = Set<Name>()
  loop {
    for raw in page.loops { handle(raw) }
    cursor = page.next else return
    if not cursors.add(cursor) { fail error.other("the pages of loops go round in a circle") }
    page = @api.get_json<LoopPage>("/viaducts/{viaduct_id}/loops?cursor={cursor}")
  }
}

fn SurveyServer.piers(self, viaduct_id: Str) -> List<Pier> {
  claim if succeeds { are_fit_to_judge(result) }

  PierList { piers, next } = @api.get_json<PierList>("/viaducts/{viaduct_id}/piers")
  if has_another_page(next) { fail error.other("the list of piers has another page") }

  // Otherwise every pier would be stable.
  if piers.is_empty() { fail error.other("the viaduct has no piers") }

  // Each entry would be judged without the other's loads.
  var seen = Set<Name>()
  for pier in piers {
    if not seen.add(pier.id) { fail error.other("pier {pier.id} is listed twice") }
  }

  piers
}
