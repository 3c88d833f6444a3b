import server/scenarios { anonymous }
import ./scenes { add_patrol, log_in, seen, siak, state_at, try_upload, upload, with_server }

with scenarios

test "a patrol needs a district and a name of its own, and can be moved" {
  with_server(() => {
    dewi = log_in("dewi")
    ani = `{"name":"ani","password":"ani password","district":"siak"}`
    expect dewi.post("/patrols", ani).text_at("field") == "district"
    _ = dewi.put("/districts/siak", siak)
    id = dewi.post("/patrols", ani).text_at("id")
    expect dewi.post("/patrols", ani).status() == 409

    expect dewi.put("/patrols/{id}/district", `{"district":"dumai"}`).status() == 400
    _ = dewi.put("/districts/dumai", siak)
    expect dewi.put("/patrols/{id}/district", `{"district":"dumai"}`).status() == 200
    expect dewi.get("/patrols").text_at("patrols.0.district") == "dumai"
    expect log_in("ani").get("/districts").int_at("districts.size") == 2
  })
}

test "a patrol can't set the policy" {
  with_server(() => {
    (ani, _) = add_patrol("ani", "siak", siak)
    expect ani.patch("/policy", `{"required_checks":1}`).status() == 403
    expect ani.get("/policy").int_at("required_checks") == 3
  })
}

test "a dismissed patrol is shut out, and its observations stay" {
  with_server(() => {
    (ani, id) = add_patrol("ani", "siak", siak)
    upload(ani, [seen(50, 50, 1, "burning")])  // A patrol may report a fire outside its district.

    dewi = log_in("dewi")
    expect dewi.delete("/patrols/{id}").status() == 204
    expect try_upload(ani, [seen(50, 50, 2, "clear")]).status() == 401
    expect anonymous().post("/login", "name=ani&password=ani+password", :form).status() == 403
    expect state_at(dewi, 50, 50) == "burning"
    expect dewi.get("/squares/50/50/observations").text_at("observations.0.reporter") == "ani"
  })
}

test "a new password ends the old sessions" {
  with_server(() => {
    (ani, id) = add_patrol("ani", "siak", siak)
    change = `{"old_password":"ani password","password":"chosen by ani"}`
    expect ani.put("/password", change.replace("ani password", "a wrong guess")).status() == 403
    renewed = ani.with_login(ani.put("/password", change))
    expect ani.get("/policy").status() == 401 and renewed.get("/policy").status() == 200

    reset = log_in("dewi").put("/patrols/{id}/password", `{"password":"ani password"}`)
    expect reset.status() == 204 and renewed.get("/policy").status() == 401
    expect log_in("ani").get("/policy").status() == 200
  })
}
