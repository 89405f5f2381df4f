import server/scenarios { kill, start }
import ./scenes { log_in, sign_up, with_server }

const valley = `{"name":"Zealandia","is_sanctuary":true}`

test "an admin adds an area, which survives a crash" with scenarios {
  with_server(() => {
    admin = log_in("admin")
    expect admin.put("/areas/valley", valley).status() == 201

    kill()
    start([])
    expect admin.put("/areas/valley", valley).status() == 200
  })
}

test "an area has to say whether it's a sanctuary, and a volunteer can't add one" with scenarios {
  with_server(() => {
    expect log_in("admin").put("/areas/valley", `{"name":"Zealandia"}`).status() == 400
    expect sign_up("ann").put("/areas/valley", valley).status() == 403
  })
}
