// Supervisors see the scans that no shipment has, and why.
import json { Json }
import sql { Row }
import server/db { Page }
import server/http
import server/verbs { Verbs }
import ./access { Supervisor }
import ./inputs { Number, Paging }
import ./journeys { Kind }
import ./matching { Reason }

pub fn add_routes(edit router: http.Router<Text>) {
  router.read("GET /review", list_review)
  router.read("GET /numbers/:number/scans", list_scans)
}

data Scan is Row {
  id: Int,
  number: Text,
  kind: Kind,
  depot_id: Int,
  scanner_id: Int,
  scanned_at: Moment?,
  received_at: Moment,
  possible_times: List<Moment>,
  candidate_ids: List<Int>,
  shipment_id: Int?,
  review_reason: Reason?,
}

Scan is Json { writes_null = true }

data Filter is http.Query { reason: Reason? = none }

fn list_review(supervisor: Supervisor, filter: Filter, paging: Paging) -> Page<Scan> {
  var rows = access.scans_for(supervisor).where("review_reason is not null")
  if filter.reason is some(reason) { rows = rows.where("review_reason = {reason}") }
  db.page<Scan>(rows, "id", paging.page())
}

fn list_scans(supervisor: Supervisor, number: Number, paging: Paging) -> Page<Scan> {
  db.page<Scan>(access.scans_for(supervisor).where("number = {number}"), "id", paging.page())
}
