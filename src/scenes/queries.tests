// The names that each route takes in its query.
import json
import server/scenarios { anonymous }
import /src/main { with_server }
import ./made_up { post_history, quick }
import ./replies { recipes }
import ./requests { client, free, in_minutes, plan_path }

with scenarios

test "a misspelled name in a query is refused and named, unless the token is refused first" {
  with_server(() => {
    post_history([quick])
    for (path, name) in [
      (plan_path(1440, free("untill", 600)), "free_untill"),
      (plan_path(1440, "&need=330"), "need"),
      ("/forecast?temperature=30", "temperature"),
      ("/trend?lik=x", "lik"),
      ("/cycles?limt=5", "limt"),
    ] {
      reply = client("ann").get(path)
      expect reply.status() == 400 and reply.text_at("field") == name
      expect anonymous().get(path).status() == 401 and client("jar").get(path).status() == 403
    }

    expect recipes(1440, "&need_g=330") == ["110, 110, 110 of rye"]
  })
}

test "each route takes its own names in a query, and refuses any other as it would in a body" {
  values = Map.of_pairs([
    ("from", ""),
    ("limit", "5"),
    ("like", in_minutes(-1020)),
    ("temperature_c", "24"),
    ("mix_at", in_minutes(1440)),
    ("free_from", in_minutes(0)),
    ("free_until", in_minutes(600)),
    ("warm_up_minutes", "30"),
    ("need_g", "330"),
  ])

  (path, own): (Str, List<Str>) = each(
    ("/readings", ["from", "limit"]),
    ("/moves", ["from", "limit"]),
    ("/cycles", ["from", "limit"]),
    ("/peak-times", ["like"]),
    ("/trend", ["like"]),
    ("/forecast", ["temperature_c"]),
    ("/plan", ["mix_at", "temperature_c", "free_from", "free_until", "warm_up_minutes", "need_g"]),
  )

  with_server(() => {
    post_history([quick])
    ann = client("ann")
    right = own.map(name => "{name}={values[name]}").join("&")
    expect ann.get("{path}?{right}").status() == 200
    expect ann.get("{path}?&{right.replace("m", "%6D")}&").status() == 200

    var names = List<Text>()
    for other, _ in values {
      if not own.has(other) { names.push(other) }
    }

    for name in own {
      names += ["{name}s", name.upper_ascii(), name.first_bytes(3)]
    }

    for name in names {
      as_in_body = ann.post("/moves", json.object().put("to", "fridge").put(name, 1).finish())
      for query in ["{right}&{name}=1", "{name}=&{right}", name] {
        reply = ann.get("{path}?{query}")
        expect reply.status() == 400 and reply.body == as_in_body.body
      }
    }
  })
}
