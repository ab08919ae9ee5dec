fn policy_of(text: Str) -> Policy {
  var policy = Policy("foo")
  policy.read(:policy, "policy", text)
  policy
}

fn answers(text: Str, path: Str) -> Text {
  policy_of(text)
    .destinations(path)
    .map(rule => "{rule.answer.label()} by {rule.origin}")
    .join(", ")
}

fn refusal(text: Str) -> Text {
  _ = policy_of(text) catch e { return e.message }
  "accepted"
}

expect answers("# Headers\n\n  development\t/a /b/*  # /b/c", "/b/c")
  == "development by policy:3 (/b/*)"

expect answers(`discard /a\ b#c`, "/a b#c") == `discard by policy:1 (/a\ b#c)`

expect answers(`documentation /doc/{name}/*`, "/doc/foo/a")
  == "documentation by policy:1 (/doc/foo/*)"

expect answers(`language /{lang}/*`, "/pt_BR/a") == `language:pt-br by policy:1 (/{lang}/*)`
expect answers("language:de /LIESMICH", "/LIESMICH") == "language:de by policy:1 (/LIESMICH)"

expect policy_of("system /usr /usr/*").is_system_directory(each("/usr", "/usr/bin"))
expect not policy_of("system /usr /usr/*").is_system_directory("/usr/share/foo")

expect refusal("\ndevel /a") == "policy:2: unknown statement: devel"
expect refusal("runtime # /a") == "policy:1: runtime needs a pattern"
expect refusal("runtime /a b") == "policy:1: a pattern begins with a slash"
expect refusal("language /a/*").contains("name the language")
expect refusal("language:../x /a").contains("expected a locale")
