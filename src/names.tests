fn resolved(current: Str, written: Str) -> Text { absolute(resolve(resolve([], current), written)) }

expect resolved("/a/b", "c") == "/a/b/c"
expect resolved("/a/b", "") == "/a/b"
expect resolved("/a/b", "/c//d/") == "/c/d"
expect resolved("/a/b", "./../c/.") == "/a/c"
expect resolved("/a/b", "../../../../etc/passwd") == "/etc/passwd"
expect resolved("/", "... / résumé ") == "/... / résumé "

test "a name that could be misread is refused" {
  written = each("a\0b", "a\rb", "a\nb", `..\b`, "a\u{7f}", "caf\u{10fec3}\u{10fea9}")
  expect resolve([], written) fails :bad_name
}

test "a name has at most 255 bytes, and a path 4,096" {
  longest_name = "x".repeat(255)
  longest_path = "/{longest_name}".repeat(16)
  expect resolved("/", longest_path) == longest_path
  expect resolve([], "{longest_name}x") fails :bad_name
  expect resolved(longest_path, "a") fails :bad_name
}

table Step | spelling: Str {
  first    | "a"
  second   | "..b"
  up       | ".."
  here     | "."
}

test "a path leads where its steps do, taken one at a time" (steps: List<Step>) {
  var expected = "/start"
  for step in steps {
    match step {
      :first | :second => expected.add("/{step.spelling}")
      :up => expected = copy expected.cut_last('/').0
      :here => {}
    }
  }

  written = steps.map(step => "{step.spelling}/").join("")
  expect resolved("/start", written) == if expected == "" { "/" } else { expected }
}
