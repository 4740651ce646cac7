import server/scenarios
import ./clients { sign_up, with_server }

with scenarios

test "a film takes the usual limit wherever none is given" {
  with_server(() => {
    film = sign_up("ann").post("/films", `{"title":"Sila","limits":{"line_length":37}}`)
    expect film.status() == 201
    expect film.int_at("limits.line_length") == 37 and film.int_at("limits.max_lines") == 2
  })
}

test "limits that nothing could meet are refused" {
  with_server(() => {
    limits = each(`{"line_length":0}`, `{"characters_per_second":0}`, `{"min_duration_ms":8000}`)
    expect sign_up("ann").post("/films", "\{\"title\":\"Sila\",\"limits\":{limits}}").status()
      == 400
  })
}
