import server/scenarios { anonymous }
import ./scenes {
  add_patrol, back_up, log_in, restore, seen_on, siak, state_at, try_login, try_upload, upload,
  with_server,
}

with scenarios

test "a patrol needs a district and a name of its own, and can be moved" {
  with_server(() => {
    dewi = log_in("dewi")
    ani = `{"name":"ani","password":"ani password","district":"siak"}`
    expect dewi.post("/patrols", ani).text_at("field") == "district"
    _ = dewi.put("/districts/siak", siak)
    id = dewi.post("/patrols", ani).text_at("id")
    expect dewi.post("/patrols", ani).status() == 409

    expect dewi.put("/patrols/{id}/district", `{"district":"dumai"}`).status() == 400
    _ = dewi.put("/districts/dumai", siak)
    expect dewi.put("/patrols/{id}/district", `{"district":"dumai"}`).status() == 200
    expect dewi.get("/patrols").text_at("patrols.0.district") == "dumai"
    expect log_in("ani").get("/districts").int_at("districts.size") == 2
  })
}

test "a patrol can't set the policy" {
  with_server(() => {
    (ani, _) = add_patrol("ani", "siak", siak)
    expect ani.patch("/policy", `{"required_checks":1}`).status() == 403
    expect ani.get("/policy").int_at("required_checks") == 3
  })
}

test "a dismissed patrol is shut out, and its observations stay" {
  with_server(() => {
    (ani, id) = add_patrol("ani", "siak", siak)

    // A patrol may report a fire outside its district.
    upload(ani, [seen_on(50, 50, 1, "burning")])

    dewi = log_in("dewi")
    expect dewi.delete("/patrols/{id}").status() == 204
    expect try_upload(ani, [seen_on(50, 50, 2, "clear")]).status() == 401
    expect anonymous().post("/login", "name=ani&password=ani+password", :form).status() == 403
    expect state_at(dewi, 50, 50) == "burning"
    expect dewi.get("/squares/50/50/observations").text_at("observations.0.reporter") == "ani"
  })
}

test "a dismissed patrol isn't listed, and its name can't be used again" {
  with_server(() => {
    (_, id) = add_patrol("ani", "siak", siak)
    dewi = log_in("dewi")
    expect dewi.delete("/patrols/{id}").status() == 204
    expect dewi.get("/patrols").int_at("patrols.size") == 0
    expect dewi.delete("/patrols/{id}").status() == 404
    namesake = `{"name":"ani","password":"ani password","district":"siak"}`
    expect dewi.post("/patrols", namesake).status() == 409
  })
}

test "a new password ends the old sessions" {
  with_server(() => {
    (ani, id) = add_patrol("ani", "siak", siak)
    change = `{"old_password":"ani password","password":"chosen by ani"}`
    expect ani.put("/password", change.replace("ani password", "a wrong guess")).status() == 403
    renewed = ani.with_login(ani.put("/password", change))
    expect ani.get("/policy").status() == 401 and renewed.get("/policy").status() == 200

    reset = log_in("dewi").put("/patrols/{id}/password", `{"password":"ani password"}`)
    expect reset.status() == 204 and renewed.get("/policy").status() == 401
    expect log_in("ani").get("/policy").status() == 200
  })
}

test "a restore lets lost phones back in, and README.md's steps shut them out again" {
  with_server(() => {
    (ani, ani_id) = add_patrol("ani", "siak", siak)
    (budi, budi_id) = add_patrol("budi", "siak", siak)
    (dewi, lost_by_dewi) = (log_in("dewi"), log_in("dewi"))
    phones = [ani, budi, lost_by_dewi]
    backup = back_up()
    for is_restored in [false, true] {
      if is_restored { restore(backup) }
      expect phones.all(phone => try_upload(phone, [seen_on(0, 0, 1, "clear")]).status() == 200)

      reset = `{"password":"a new password"}`
      change = `{"old_password":"dewi password","password":"a new password"}`
      expect dewi.delete("/patrols/{ani_id}").status() == 204
      expect dewi.put("/patrols/{budi_id}/password", reset).status() == 204
      expect dewi.put("/password", change).status() == 200

      expect phones.all(phone => try_upload(phone, [seen_on(0, 0, 2, "clear")]).status() == 401)
      expect ["ani", "budi", "dewi"].map(name => try_login(name).status()) == [403, 401, 401]
      for name in ["budi", "dewi"] {
        expect anonymous().post("/login", "name={name}&password=a+new+password", :form).status()
          == 200
      }
    }
  })
}
