// The routes for areas, which are the places that cameras watch.
import json { Json }
import server/http { Request, Response, SignedIn, Staff }
import server/verbs { Verbs }
import ./access
import ./marking { Outcome }
import ./names { Name, Slug }
import ./paging { Page, Wanted }
import ./reading
import ./state { Area, database }

pub fn add_routes(edit router: http.Router<Text>) {
  router.read("GET /areas", list_areas)
  router.write("PUT /areas/:id", put_area)
}

data AreaReply is Json { id: Text, name: Text, is_sanctuary: Bool }

fn area_reply(id: Str, area: Area) -> AreaReply {
  AreaReply { id, name: area.name, is_sanctuary: area.is_sanctuary }
}

fn list_areas(caller: SignedIn<Text>, request: Request, wanted: Wanted) -> Page<AreaReply> {
  reading.from_state(request, caller, (state, _) => {
    rows = state.areas.all()
    paging.reply(rows.page(wanted.from, wanted.limit, (id, area) => some(area_reply(id, area))))
  })
}

// `is_sanctuary` has no default, since forgetting it would keep predators from the rangers.
data AreaForm is Json { name: Name, is_sanctuary: Bool }

fn put_area(caller: Staff<Text>, request: Request, id: Slug, form: AreaForm) -> Response {
  database.write(request, caller, (state, tx) => {
    access.permit(tx, :manage_sites)
    is_new = not state.areas.has(id)
    area = Area { name: form.name, is_sanctuary: form.is_sanctuary }
    state.areas.put(id, area)
    outcome = if area.is_sanctuary {
      marking.report_recent(edit state, [copy id], tx.now)
    } else {
      Outcome {}
    }

    http.json_of(if is_new { 201 } else { 200 }, marking.reply(area_reply(id, area), outcome))
  })
}
