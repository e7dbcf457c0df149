test "a body comes back at its own step, and another step is told which that is" (body: List<u8>) {
  form = each(Form.all)
  step: u64 = each(0, 10, u64.max_value())
  saved = wrap(form, step, body)
  expect unwrap(form, step, saved) == body
  expect unwrap(form, 11, saved) fails LoadError.wrong_step(step)
}

test "each form starts with its tag, and is refused as the other" {
  expect wrap(:checkpoint, 10, []).starts_with("ADMC")
  expect wrap(:serving_map, 10, []).starts_with("ADMS")
  expect unwrap(:serving_map, 10, wrap(:checkpoint, 10, [])) fails :wrong_form
  expect unwrap(:checkpoint, 10, wrap(:serving_map, 10, [])) fails :wrong_form
}

test "an unknown version is named, whatever follows it" {
  expect unwrap(:checkpoint, 10, ['A', 'D', 'M', 'C', 2, 0, 0, 0]) fails :unknown_version(2)
}

test "a damaged step is damage, even if it has become the step that's asked for" {
  var saved = wrap(:checkpoint, 10, "body")
  saved[8] = 11
  expect unwrap(:checkpoint, each(10, 11), saved) fails :damaged
}

expect "{LoadError.wrong_step(10)}".contains("step 10")
