import tasks
import server/scenarios {
  Reply, TestClient, anonymous, as_user, checkpoint, count_writes_containing,
}
import ./scenes {
  june, log_in_admin, log_in_as, object, priced_hotel, restart, sign_up, with_server,
}

const first = "a long password"
const second = "another long one"

fn change(client: TestClient, from: Str, to: Str) -> Reply {
  client.post("/password", object("'old_password':'{from}','new_password':'{to}'"))
}

fn is_signed_in(client: TestClient) -> Bool {
  status = client.get("/hotels").status()
  expect status is 200 | 401
  status == 200
}

test "a new password ends the old one and every earlier token, and keeps the member's role"
    with scenarios {
  with_server(() => {
    hotel = priced_hotel()
    login = log_in_as("seaview-ann")
    earlier = [hotel.ann, as_user("laptop").with_login(login)]
    changed = change(hotel.ann, first, second)
    expect changed.status() == 200
    expect changed.body.replace(changed.text_at("token"), login.text_at("token")) == login.body

    ann = as_user("ann").with_login(changed)
    expect hotel.paint(ann, "sale", 6, june(["twin"], 1, 1), `{"set":80}`).status() == 201
    for _ in 0..2 {
      expect not earlier.any(is_signed_in) and is_signed_in(ann) and is_signed_in(hotel.bo)
      expect log_in_as("seaview-ann", first).status() == 401
      expect log_in_as("seaview-ann", second).status() == 200
      restart()
    }
  })
}

test "a refused change of password changes nothing" with scenarios {
  with_server(() => {
    ann = sign_up("ann").0
    laptop = as_user("laptop").with_login(log_in_as("ann"))
    expect change(ann, "a wrong password", second).status() == 403
    for weak in ["abc", "", "password", "x".repeat(4_097)[..]] {
      expect anonymous().post("/join", object("'name':'bo','password':'{weak}'")).status() == 400
      expect change(ann, first, weak).status() == 400
    }

    expect ann.post("/password", object("'new_password':'{second}'")).status() == 400
    expect change(anonymous(), first, second).status() == 401
    expect is_signed_in(ann) and is_signed_in(laptop)
    expect log_in_as("ann", first).status() == 200 and log_in_as("ann", second).status() == 401
  })
}

test "an admin stays one, and a restart doesn't bring back ADMIN_PASSWORD" with scenarios {
  with_server(() => {
    admin = as_user("admin").with_login(change(log_in_admin(), first, second))
    restart()
    expect log_in_as("admin", first).status() == 401 and log_in_as("admin", second).status() == 200
    expect admin.post("/hotels", `{"name":"Seaview"}`).status() == 201
  })
}

test "a retried change doesn't give the new token to an old one" with scenarios {
  with_server(() => {
    ann = sign_up("ann").0.with_header("Idempotency-Key", "once")
    expect change(ann, first, second).status() == 200
    expect change(ann, first, second).status() == 401
  })
}

test "neither password is logged or saved, and nor is the new token" with scenarios {
  with_server(() => {
    since = checkpoint()
    ann = sign_up("ann").0.with_header("Idempotency-Key", "once")
    token = change(ann, first, second).text_at("token")
    for secret in [first, second, token[..]] {
      expect since.places_reached(secret).is_empty() and count_writes_containing(secret) == 0
    }
  })
}

test "of two changes at once just one wins, and a login that races them doesn't last"
    with scenarios {
  with_server(() => {
    clients = [sign_up("ann").0, as_user("thief").with_login(log_in_as("ann"))]
    wanted = [second, "chosen by a thief"]
    replies = simulate(only: [], () => tasks.map_index(3, i => {
      if i < 2 { change(clients[i], first, wanted[i]) } else { log_in_as("ann", first) }
    }))

    expect replies[..2].count(reply => reply.status() == 200) == 1
    for i in 0..2 {
      expect (log_in_as("ann", wanted[i]).status() == 200) == (replies[i].status() == 200)
    }

    if replies[2].status() == 200 {
      expect not is_signed_in(as_user("late").with_login(replies[2]))
    }
  })
}
