import system { FakeEnv }

test "a sensor can't share a member's name or token" {
  sensor = each("jar:jar-0123456789abcdef", "ann:jar-0123456789abcdef", "jar:ann-0123456789abcdef")
  var env = FakeEnv {}
  env.vars["MEMBER_TOKENS"] = "ann:ann-0123456789abcdef"
  env.vars["SENSOR_TOKENS"] = sensor
  with Env = take env {
    if sensor == "jar:jar-0123456789abcdef" {
      expect Household.from_settings() succeeds
    } else {
      expect Household.from_settings() fails _
    }
  }
}
