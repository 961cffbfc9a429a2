// The routes for hotels and their staff.
import error
import json { Json }
import server/http { Created, Reply, Request, Response, SignedIn, Staff }
import server/verbs { Verbs }
import ./access { Role }
import ./accounts
import ./state { database, Hotel, HotelName }

pub fn add_routes(edit router: http.Router<Text>) {
  router.write("POST /hotels", create)
  router.read("GET /hotels", list)
  router.read("GET /hotels/:hotel/staff", list_staff)
  router.write("PUT /hotels/:hotel/staff/:member", set_role)
  router.write("DELETE /hotels/:hotel/staff/:member", dismiss)
}

data NewHotel is Json { name: HotelName }
data HotelView is Json { id: Text, name: Text, role: Role }

// Only an admin may, since a hotel's history is kept for good, and anyone can sign up.
fn create(caller: Staff<Text>, request: Request, new: NewHotel) -> Response {
  database.write(request, caller, (state, tx) => {
    id = tx.new_id()
    state.hotels.insert(id, Hotel { name: new.name })
    state.staff.insert((id, tx.user_id), :regional_manager)
    Created(HotelView { id, name: new.name, role: :regional_manager }).respond()
  })
}

data Wanted is http.Query { cursor: Text = "" }
data HotelPage is Json { hotels: List<HotelView>, next: Text? }

fn list(caller: SignedIn<Text>, request: Request, wanted: Wanted) -> HotelPage {
  database.read(request, state => {
    posts = state.staff.all_with_key(it => it.member, caller.id)
    page = posts.page(wanted.cursor, 200, ((id, _), role) => {
      hotel = state.hotels.get(id) else panic("hotels are never removed")
      HotelView { id, name: hotel.name, role }
    })

    HotelPage { hotels: page.items, next: page.next }
  })
}

data StaffView is Json { id: Text, name: Text, role: Role }
data StaffPage is Json { staff: List<StaffView>, next: Text? }

fn list_staff(caller: SignedIn<Text>, request: Request, hotel: Str, wanted: Wanted) -> StaffPage {
  page = database.read(request, state => {
    pass = access.admit(state, caller, hotel, :see_workings)
    state.staff.all().under(pass.hotel).page(wanted.cursor, 200, ((_, id), role) => (copy id, role))
  })

  staff = page.items.map(((id, role)) => StaffView { id, name: accounts.name_of(id), role })
  StaffPage { staff, next: page.next }
}

data NewRole is Json { role: Role }

// Only an admin may, or one hotel could enlist another's people, and so learn their names.
fn set_role(
  caller: Staff<Text>,
  request: Request,
  hotel: Str,
  member: Str,
  new: NewRole,
) -> Response {
  database.write(request, caller, (state, tx) => {
    if not state.hotels.has(hotel) { fail error.not_found() }
    name = error.found(tx.members.get(member)).name
    if state.staff.get((hotel, member)) is some(role) and role != new.role {
      tx.withhold_stored_responses(member)
    }

    state.staff.put((hotel, member), new.role)
    http.json_of(200, StaffView { id: member, name, role: new.role })
  })
}

fn dismiss(caller: Staff<Text>, request: Request, hotel: Str, member: Str) -> Response {
  database.write(request, caller, (state, tx) => {
    if not state.staff.has((hotel, member)) { fail error.not_found() }
    state.staff.remove((hotel, member))
    tx.withhold_stored_responses(member)
    http.empty(204)
  })
}
