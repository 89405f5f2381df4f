// The routes for cameras.
import error
import json { Json }
import server/http { Request, Response, SignedIn, Staff }
import server/verbs { Verbs }
import ./access
import ./names { Name, Slug }
import ./paging { Page, Wanted }
import ./reading
import ./state { Camera, database }

pub fn add_routes(edit router: http.Router<Text>) {
  router.read("GET /cameras", list_cameras)
  router.write("PUT /cameras/:id", put_camera)
}

data CameraReply is Json { id: Text, name: Text, area: Text }

fn camera_reply(id: Str, camera: Camera) -> CameraReply {
  CameraReply { id, name: camera.name, area: camera.area }
}

fn list_cameras(caller: SignedIn<Text>, request: Request, wanted: Wanted) -> Page<CameraReply> {
  reading.from_state(request, caller, (state, _) => {
    rows = state.cameras.all()
    paging.reply(
      rows.page(wanted.from, wanted.limit, (id, camera) => some(camera_reply(id, camera)))
    )
  })
}

data CameraForm is Json { name: Name, area: Slug }

fn put_camera(caller: Staff<Text>, request: Request, id: Slug, form: CameraForm) -> Response {
  database.write(request, caller, (state, tx) => {
    access.permit(tx, :manage_sites)
    _ = error.check_field("area", state.areas.get(form.area), "isn't an area")
    existing = state.cameras.get(id)

    // Frames that were still on its card would be filed under the wrong area.
    if existing is some(was) and was.area != form.area {
      fail error.conflict(
        "A camera that moves to another area needs a new id.",
        code: "area_is_fixed",
      )
    }

    camera = Camera { name: form.name, area: form.area }
    state.cameras.put(id, camera)
    http.json_of(if existing is none { 201 } else { 200 }, camera_reply(id, camera))
  })
}
