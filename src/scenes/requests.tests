// The requests that the scenes send.
import json
import server/scenarios { Reply, TestClient, as_user }

// Each scene begins just after this, which is 2027-03-01T09:00:00Z.
pub const scene_start = Moment.from_seconds(1_803_891_600)

pub fn in_minutes(minutes: Int) -> Text { "{scene_start + 1m * minutes}" }

pub fn client(name: Str) -> TestClient {
  as_user(name).with_header("authorization", "Bearer {name}-0123456789abcdef")
}

pub fn feeding_json(at: Str, flour: Str = "rye", flour_g: Int = 50) -> Text {
  json.object()
    .put("at", at)
    .put("starter_g", 50)
    .put("flour_g", flour_g)
    .put("water_g", 50)
    .put("flour", flour)
    .finish()
}

pub fn feed(at: Str, flour: Str = "rye") -> Reply {
  client("ann").post("/feedings", feeding_json(at, flour))
}

pub fn move_jar(at: Str, to: Str) -> Reply {
  client("bo").post("/moves", json.object().put("at", at).put("to", to).finish())
}

pub fn reading_json(at: Str, height: F64, temperature: F64 = 24.0) -> Text {
  json.object().put("at", at).put("height_mm", height).put("temperature_c", temperature).finish()
}

pub fn post_batch(sent: [Text]) -> Reply {
  client("jar").post("/readings/batch", `{"readings":[` + sent.join(",") + "]}")
}

// Its times are minutes from now, and `more` is the rest of the query.
pub fn plan_path(mix_at: Int, more: Str = "", temperature: Str = "24") -> Text {
  "/plan?mix_at={in_minutes(mix_at)}&temperature_c={temperature}{more}"
}

pub fn free(end: Str, minutes: Int) -> Text { "&free_{end}={in_minutes(minutes)}" }
