import json
import ./samples { hall_file, sample_plan }

// What's wrong with the sample file after one replacement.
fn problem_with(from: Str, to: Str) -> Text? {
  plan = json.decode_strict<Plan>(hall_file.replace(from, to)) catch e { return "{e}" }
  plan.problem()
}

test "a hall file is read, with defaults" {
  plan = sample_plan()
  expect plan.problem() is none and plan.closing_time() == 16h and plan.call_seconds == 60
}

test "counters and services have to match" {
  expect problem_with(`["pay"]`, `["visa"]`) == "counter 2 handles visa, which isn't a service"
  expect problem_with(`["pay"]`, "[]") == "counter 2 handles no service"
  expect problem_with(`"pay": {`, `"visa": {"minutes": 1}, "pay": {`) == "no counter handles visa"
  expect Plan { ..sample_plan(), services: Map() }.problem() == "there are no services"
}

test "times, numbers and names are checked" {
  expect problem_with("16:00", "25:00") is some(problem) and problem.contains("closes")
  expect problem_with("10", "0") is some(zero) and zero.contains("minutes")
  expect problem_with(`"3"`, `"front desk"`) is some(spaced) and spaced.contains("one word")
}

test "a name may have accents, but nothing that could forge a notice" {
  expect is_name("MUÑO800101") and is_name("e.firma")
  expect not is_name(each("", "a b", "a\nb", "a=b", "a,b", "a\"", "a\u{1b}", "a\u{a0}b"))
}

test "an appointment needs known stops, and a time before closing" {
  expect problem_with(`["pay", "rfc"]`, `["visa"]`)
    == "eva's appointment needs visa, which isn't a service"
  expect problem_with(`["pay", "rfc"]`, "[]") is some(problem) and problem.contains("at least one")
  expect problem_with("14:00", "16:00") == "eva's appointment isn't before closing time"
}
