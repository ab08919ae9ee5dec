// Generated series of releases, each of which reads back the ones before it.
import server/scenarios { read_file, run_command, write_file }
import ../main { command, with_tool }
import ../model { Earlier }
import ../packages { Version }
import ../worlds { World }

with scenarios

test "each release is the model's, given all the ones before it" (builds: [World; 4]) {
  with_tool(() => {
    var earlier = List<Earlier>(), previous = ""
    for at, world in builds {
      version: Version = "{at}"
      write_file("list", world.listing())
      write_file("policy", world.statements(false))
      write_file("exceptions", world.statements(true))
      history = if previous.is_empty() { " --first-release" } else { previous }
      ran = run_command(command(version, "--exceptions exceptions{history}", out: version))
      expected = model.release_of(world, version, earlier) else {
        expect ran.exit_code == 1 and read_file("{version}/index") is none
        continue
      }

      expect ran.exit_code == 0 and expected.is_ending_of(ran.stdout)
      for name, text in expected.files {
        expect expected.without_reasons(name, read_file("{version}/{name}") else "missing") == text
      }

      earlier += model.packages_of(world)
      previous.add(" --previous {version}")
    }
  })
}
