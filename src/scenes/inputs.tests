// Arguments and files that can't be used, and some odd ones that can.
import server/scenarios { read_file, run_command, write_file }
import ../main {
  command, first_release, refusal, sample_entries, sample_statements, upgrade_to, with_tool,
  write_build,
}
import ../samples { listing_of }

with scenarios

test "input that can't be used is refused" {
  with_tool(() => {
    expect first_release("--exceptions x") == refusal(2, "x: no such file or folder")
    expect first_release(program: "../foo").exit_code == 2
    expect run_command(command("1.0", "--first-release").replace("1.0", "1,0")).exit_code == 2
    write_file("list", "f\t644\t1\ta\n")
    expect first_release()
      == refusal(2, "list:1: a path begins with a slash, and has no empty, . or .. parts")
  })
}

test "an option that takes one file can't be given two" {
  with_tool(() => {
    write_file("local", "discard /usr/include/**\n")
    option = each("--listing list", "--policy policy", "--exceptions local", "--out other")
    ran = first_release("--exceptions local {option}")
    expect ran.exit_code == 2 and ran.stderr.contains("was given twice")
    expect read_file("out/index") is none
  })
}

test "a listing or an earlier manifest that stops partway through a line is refused" {
  with_tool(() => {
    why = "the last line has no newline, so the file may have been cut short"
    write_file("list", listing_of(sample_entries).trim_suffix(".mo\n"))
    expect first_release() == refusal(2, "list: {why}")

    write_build(sample_entries, sample_statements)
    expect first_release(out: "old").exit_code == 0
    write_file("old/foo.manifest", "f\t644\t900\t/usr/lib/libf")
    expect upgrade_to("2.0") == refusal(2, "old/foo.manifest: {why}")
  })
}

test "sizes can add up to more than an Int" {
  with_tool(() => {
    write_build(["/a 9223372036854775807", "/b 9223372036854775807"])
    expect first_release().stdout.contains(" 18446744073709551614\n")
  })
}

test "a label that neither file declares is refused" {
  with_tool(() => {
    write_build(["/usr/bin/foo 900"], "extra tools\nextra:tool /usr/bin/*")
    expect first_release() == refusal(2, "policy:5: no extra statement declares tool")
  })
}

test "a setting can replace the policy's, but can't be made twice in one file" {
  with_tool(() => {
    write_build(["/usr/bin/foo 900"], "fold documentation 100")
    write_file("local", "fold documentation 200\nfold language 200\nfold documentation 200\n")
    expect first_release("--exceptions local")
      == refusal(2, "local:3: fold documentation was already set at local:1")
  })
}

test "a loop of parents is refused, even among packages that don't exist" {
  with_tool(() => {
    write_build(
      ["/usr/bin/foo 900"],
      "extra libs\nparent extra:libs development\nparent development extra:libs",
    )
    why = "the parents form a loop: extra:libs -> development -> extra:libs"
    expect first_release() == refusal(2, "policy:5, policy:6: {why}")
  })
}

test "keep is refused with no name, or with a path" {
  with_tool(() => {
    write_build(["/usr/bin/foo 900"], "keep")
    expect first_release() == refusal(2, "policy:4: keep needs a package's name")

    write_build(["/usr/bin/foo 900"])
    write_file("exceptions", "keep libfoo0\nkeep /usr/lib/libfoo.so.*\n")
    expect first_release("--exceptions exceptions")
      == refusal(2, "exceptions:2: /usr/lib/libfoo.so.* can't be a package's name")
  })
}

test "a previous release that's forgotten, incomplete or not older is refused" {
  with_tool(() => {
    expect run_command(command("1.0", "")).stderr.contains("give either")
    expect upgrade_to("2.0", "--first-release").stderr.contains("give either")
    expect upgrade_to("2.0") == refusal(2, "old/index: no such file or folder")
    write_file("old/index", "program foo\nversion 1.0\npackage foo\n")
    expect upgrade_to("2.0") == refusal(2, "old/foo.manifest: no such file or folder")
    write_file("old/foo.manifest", "")
    expect upgrade_to("1.0").stderr.contains("it has the same version")
    write_file("old/foo-dev.manifest", "")
    expect upgrade_to("2.0")
      == refusal(2, "old can't be the previous release: its index doesn't list foo-dev.manifest")
  })
}

test "an earlier index names at most one runtime package, which it has to list" {
  with_tool(() => {
    write_file("old/foo.manifest", "")
    write_file("old/index", "program foo\nversion 1.0\nruntime foo\nruntime foo\npackage foo\n")
    expect upgrade_to("2.0") == refusal(2, "old/index: expected at most one runtime line")
    write_file("old/index", "program foo\nversion 1.0\nruntime bar\npackage foo\n")
    expect upgrade_to("2.0")
      == refusal(2, "old/index: the runtime package, bar, has no package line")
  })
}
