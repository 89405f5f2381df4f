// A busy server has requests wait after they're signed in. This one has a route that always does.
import tasks
import server/scenarios { wait }
import server/verbs { Verbs }
import ./access { Role }
import ./accounts
import ./scenes { admin_settings, appoint, log_in, path_of }

fn show_rank(caller: SignedIn<Text>, request: Request) -> http.Response {
  _ = tasks.sleep(1s)
  http.text(200, "{from_state(request, caller, (_, rank) => rank)}")
}

fn main() {
  with saved_state.Store = database.open() {
    members.add_admin_from_env("ADMIN_NAME", "ADMIN_PASSWORD", database, Role.head_admin.rank)
    http.serve(
      "127.0.0.1",
      scenarios.port,
      http.Config { staff_role: Role.uploader.rank },
      request => members.identify_caller(request, database.members()),
      http.coded_errors,
      router => {
        accounts.add_routes(edit router)
        router.read("GET /rank", show_rank)
      },
      store: database.upkeep(),
    )
  }
}

test "a read that has waited goes by its member's role and session as they are by then"
    with scenarios {
  change = each("raise", "lower", "disable", "log out")
  scenarios.run(main, settings: admin_settings, () => {
    admin = log_in("admin")
    kim = appoint(admin, "kim", :expert)
    _ = log_in("kim")  // Another session doesn't stand in for this one.
    replies = tasks.map_index(2, i => {
      if i == 0 { return kim.get("/rank") }
      wait(100ms)
      match change {
        "raise" => admin.patch(path_of(kim), `{"role":"ranger"}`)
        "lower" => admin.patch(path_of(kim), `{"role":"volunteer"}`)
        "disable" => admin.patch(path_of(kim), `{"is_disabled":true}`)
        else => kim.post("/logout", "")
      }
    })

    expect replies[0].status() == match change {
      "raise" => 200
      "lower" => 403
      else => 401
    }

    if change == "raise" { expect replies[0].body == "{Role.ranger.rank}" }
  })
}
