// The routes for areas, which are the places that cameras watch.
import json { Json }
import server/http { Request, Response, Staff }
import server/verbs { Verbs }
import ./access
import ./names { Name, Slug }
import ./state { Area, database }

pub fn add_routes(edit router: http.Router<Text>) { router.write("PUT /areas/:id", put_area) }

data AreaReply is Json { id: Text, name: Text, is_sanctuary: Bool }

fn area_reply(id: Str, area: Area) -> AreaReply {
  AreaReply { id, name: area.name, is_sanctuary: area.is_sanctuary }
}

// `is_sanctuary` has no default, since forgetting it would keep predators from the rangers.
data AreaForm is Json { name: Name, is_sanctuary: Bool }

fn put_area(caller: Staff<Text>, request: Request, id: Slug, form: AreaForm) -> Response {
  database.write(request, caller, (state, tx) => {
    access.permit(tx.role, :manage_sites)
    is_new = not state.areas.has(id)
    area = Area { name: form.name, is_sanctuary: form.is_sanctuary }
    state.areas.put(id, area)
    http.json_of(if is_new { 201 } else { 200 }, area_reply(id, area))
  })
}
