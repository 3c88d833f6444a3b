import json
import server/scenarios { anonymous }
import ./scenes { log_in, siak, with_server }

test "a commander draws a district, which has to be a rectangle on the grid" with scenarios {
  with_server(() => {
    commander = log_in("dewi")
    expect commander.put("/districts/siak", siak).json_at("area") == siak
    expect anonymous().put("/districts/siak", siak).status() == 401
    for bad in [`"min_x":10`, `"min_x":-1`] {
      expect commander.put("/districts/siak", siak.replace(`"min_x":0`, bad)).status() == 400
    }
  })
}

test "a bad name for a district is refused, with what a name may hold" with scenarios {
  with_server(() => {
    dewi = log_in("dewi")
    for name in ["Siak", "Ogan%20Ilir"] {
      reply = dewi.put("/districts/{name}", siak)
      expect reply.status() == 400 and reply.text_at("field") == "name"
      expect reply.text_at("message").contains("lower-case letters, digits and hyphens")
    }

    expect dewi.get("/districts").int_at("districts.size") == 0
    expect dewi.put("/districts/ogan-ilir", siak).status() == 200
  })
}

test "any name is either drawn, or refused as it would be for a patrol" with scenarios {
  with_server(() => {
    dewi = log_in("dewi")
    allowed = "abcdefghijklmnopqrstuvwxyz0123456789-"
    var names = ["a".repeat(64), "a".repeat(65), "é", "a/b"].map(name => Text(name))
    for byte in u8(' ')..='~' { names.push("a{Char(byte)}") }
    for name in names {
      reply = dewi.put("/districts/{name.percent_encode()}", siak)
      if name.size <= 64 and name.bytes.all(byte => allowed.has(byte)) {
        expect reply.status() == 200 and reply.text_at("name") == name
        continue
      }

      patrol =
        json.object().put("name", "ani").put("password", "ani password").put("district", name)
      reason = dewi.post("/patrols", patrol.finish()).text_at("message").trim_prefix("district: ")
      expect reply.status() == 400 and reply.text_at("field") == "name"
      expect reply.text_at("message") == "name: {reason}"
    }

    // The server refuses these before it picks a route.
    for name in ["a%2F..%2Fb", "%2E", "a%00"] {
      reply = dewi.put("/districts/{name}", siak)
      expect reply.status() == 400 and reply.text_at("error") == "odd_path"
    }

    expect dewi.get("/districts").int_at("districts.size") == allowed.size + 1
  })
}
