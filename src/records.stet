// A visit's full record, which says who said what. Volunteers can't see it, since anyone may join
// and a note may say where a nest or a trap is.
import json { Json }
import server/http { Request, Staff }
import server/verbs { Verbs }
import ./access
import ./reading
import ./state { State }
import ./visits

pub fn add_routes(edit router: http.Router<Text>) {
  router.read("GET /visits/:id/record", show_record)
}

pub data VoteReply is Json { by: Text, label: Text }
pub data ReportReply is Json { by: Text, at: Moment, label: Text }
pub data RulingReply is Json { by: Text, at: Moment, label: Text, note: Text }

pub data FieldCheckReply is Json {
  by: Text,
  at: Moment,
  label: Text,
  found_predator: Bool,
  note: Text,
}

pub data RecordReply {
  votes: List<VoteReply>,
  passed_by: List<Text>,
  report: ReportReply?,
  ruling: RulingReply?,
  field_check: FieldCheckReply?,
}

RecordReply is Json { writes_null = true }

fn show_record(caller: Staff<Text>, request: Request, id: Str) -> RecordReply {
  reading.from_state(request, http.caller_of_staff(caller), (state, rank) => show(state, id, rank))
}

pub fn show(state: State, id: Str, rank: Int) -> RecordReply {
  access.permit_rank(rank, :see_records)
  visit = visits.find(state, id).1
  review = visit.review
  RecordReply {
    votes: review.votes.map((by, label) => VoteReply { by, label: label.id() }),
    passed_by: visit.passes.keys(),
    report: review.report.map(it => ReportReply { by: it.by, at: it.at, label: it.label.id() }),
    ruling: review.ruling.map(it => {
      RulingReply { by: it.by, at: it.at, label: it.label.id(), note: it.note }
    }),
    field_check: review.field_check.map(it => {
      FieldCheckReply {
        by: it.by,
        at: it.at,
        label: it.label.id(),
        found_predator: it.found_predator,
        note: it.note,
      }
    }),
  }
}
