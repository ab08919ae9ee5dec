// A release is saved whole or not at all, and replaces nothing.
import server/scenarios { check_all_or_nothing, check_concurrent, read_file, write_file }
import ../main { command, first_release, refusal, with_tool }

with scenarios

test "a folder that holds something is left alone" {
  with_tool(() => {
    write_file("out/index", "mine")
    expect first_release() == refusal(3, `"out": it already exists`)
    expect read_file("out/index") == "mine"
  })
}

test "whatever fails, all of the release is written or none" {
  with_tool(() => check_all_or_nothing(command("1.0", "--first-release")))
}

test "two runs at once never mix their releases" {
  (first, second) = (command("1.0", "--first-release"), command("2.0", "--first-release"))
  with_tool(() => check_concurrent(first, second, busy: ["busy"]))
}
