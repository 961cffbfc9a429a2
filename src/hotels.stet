// The routes for hotels.
import json { Json }
import server/http { Created, Reply, Request, Response, SignedIn }
import server/verbs { Verbs }
import ./state { database, Hotel, HotelName }

pub fn add_routes(edit router: http.Router<Text>) { router.write("POST /hotels", create) }

data NewHotel is Json { name: HotelName }
data HotelView is Json { id: Text, name: Text }

fn create(caller: SignedIn<Text>, request: Request, new: NewHotel) -> Response {
  database.write(request, caller, (state, tx) => {
    id = tx.new_id()
    state.hotels.insert(id, Hotel { name: new.name })
    Created(HotelView { id, name: new.name }).respond()
  })
}
