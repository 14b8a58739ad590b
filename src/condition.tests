fn meets(event: Str, condition: Str) -> Bool {
  parse(condition).is_met_by(json.parse(event).root())
}

test "texts, numbers and flags" {
  event = `{"event":"Login","status":503,"load":0.1,"big":1e3,"crashed":true}`
  expect meets(event, `event = "Login"`) and not meets(event, `event = "login"`)
  expect meets(event, `event in ("Login", "open") and status >= 500`)
  expect meets(event, `event starts_with "log" and crashed`)
  expect meets(event, "load = 0.10 and big = 1000")
  expect not meets(event, "status < 500 or not crashed")
  expect meets(event, "true") and not meets(event, "false")
}

test "long numbers aren't rounded" {
  expect meets(`{"id":18446744073709551615}`, "id > 18446744073709551614")
}

test "a missing field is null" {
  event = each(`{}`, `{"error":null}`)
  expect meets(event, `error = null and error != "x"`)
  expect not meets(event, `error = "x" or error > 1 or error`)
}

test "a comparison between types is false, and the rest of the condition still counts" {
  event = `{"status":"timeout"}`
  expect not meets(event, "status >= 500")
  expect meets(event, "status != 200")
  expect meets(event, `status >= 500 or status = "timeout"`)
  expect meets(event, `status in (500, "timeout")`)
}

test "objects and lists" {
  event = `{"os":"ios","device":{"os":"ios"},"errors":[1,{"code":7,"os":"ios"}],"tags":["beta"]}`
  expect meets(event, `device.os = "ios" and device.os = os`)
  expect not meets(event, `device.os = "android" or browser.name = "x" or os.name = "x"`)
  expect meets(event, "errors.any(code = 7 and os = ^os)")
  expect not meets(event, "errors.any(code = 1)")
  expect meets(event, `device != null and tags contains "beta"`)
  expect meets(`{"event.action":"login"}`, "`event.action` = 'login'")
}

test "a text is read as a time only when it's compared with one" {
  event = `{"at":"2027-01-07T10:00:00+01:00","day":"2027-01-07"}`
  expect meets(event, "at = 2027-01-07T09:00:00Z and at > 2027-01-07 and day in (2027-01-07)")
  expect meets(event, `at starts_with "2027-01-07T10" and day = "2027-01-07"`)
  expect meets(event, `day in (2020-01-01, "2027-01-07")`)
}

test "a condition that can't be tested is refused" {
  expect parse(each("", "event =", "a = $b", "^a = 1", "a.any(^^b = 1)")) fails Invalid { .. }
}
