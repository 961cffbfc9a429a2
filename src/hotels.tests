import server/scenarios { anonymous }
import ./scenes { sign_up, with_server }

test "a member creates a hotel" with scenarios {
  with_server(() => {
    rita = sign_up("rita")
    expect rita.post("/hotels", `{"name":"Seaview"}`).text_at("name") == "Seaview"
    expect rita.post("/hotels", `{"name":""}`).status() == 400
    expect anonymous().post("/hotels", `{"name":"Seaview"}`).status() == 401
  })
}
