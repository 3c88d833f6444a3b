// The routes for districts, which are the parts of the map that patrols download.
import json { Json }
import server/http { Request, Response, Staff }
import server/verbs { Verbs }
import ./grid { Area }
import ./state { database, District, DistrictName }

pub fn add_routes(edit router: http.Router<Text>) { router.write("PUT /districts/:name", draw) }

data DistrictView is Json { name: Text, area: Area }

fn draw(commander: Staff<Text>, request: Request, name: DistrictName, area: Area) -> Response {
  database.write(request, commander, (state, _) => {
    state.districts.put(name, District { area })
    http.json_of(200, DistrictView { name, area })
  })
}
