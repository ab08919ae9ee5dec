import ./placement
import ./samples { policy_of, tree_of }

// The steps and the ending of the link /l.
fn route(entries: [Str]) -> (Text, Ending) {
  tree = tree_of(entries)
  policy = policy_of(
    ["runtime /**", "discard /**/*.la /lib/**", "system /var /srv/www"],
    ["system-link /lib /usr/lib", "system-link /usr/lib/www /srv/www", "system-link /var/run /run"],
  )
  link = tree.find("/l") else panic("the test has no link")
  found = follow(tree, placement.place(tree, policy).fates, policy, link)
  (found.steps.map(at => copy tree.entries[at].path).join(" "), found.ending)
}

test "a target can be spelled in many ways" {
  target = each("a/b", "/a/b", "./a//b", "../../a/./b")
  expect route(["/l -> {target}", "/a/b"]) == ("/a /a/b", :inside)
}

test "every link in a chain is a step" {
  expect route(["/l -> a/m", "/a/m -> n", "/a/n -> /b", "/b"]) == ("/a /a/m /a/n /b", :inside)
}

test ".. after a link to a directory leads to that directory's parent" {
  expect route(["/l -> m/../c", "/m -> a/b", "/a/b/", "/a/c", "/c"]) == ("/m /a /a/b /a/c", :inside)
}

expect route(["/l -> {each(".", "/", "..")}"]) == ("", :inside)
expect route(["/l -> a/b/./c/", "/a/"]) == ("/a", :outside("/a/b/c"))
expect route(["/l -> a.la", "/a.la"]) == ("", :outside("/a.la"))
expect route(["/l -> var"]) == ("", :outside("/var"))
expect route(["/l -> var/../a", "/a"]) == ("/a", :inside)
expect route(["/l -> srv/www/../../a", "/a"]) == ("/a", :inside)
expect route(["/l -> opt/../a", "/a"]) == ("", :through_unknown("/opt"))
expect route(["/l -> {each("a/", "a/.", "a/../a", "a/b")}", "/a"]) == ("/a", :through_file("/a"))
expect route(["/l -> m", "/m -> {each("l", "m", "m/m")}"]).1 == :endless

test "a system link is followed, whatever the build has discarded there" {
  discarded = each("/a.la", "/lib/a", "/lib -> opt")
  expect route(["/l -> lib/a", "/usr/lib/a", discarded]) == ("/usr /usr/lib /usr/lib/a", :inside)
}

test "a system link is followed in a directory that the build lacks, or after another" {
  expect route(["/l -> var/run/a", "/run/a"]) == ("/run /run/a", :inside)
  expect route(["/l -> lib/www/a", "/srv/www/a"]) == ("/srv /srv/www /srv/www/a", :inside)
}

expect route(["/l -> lib/../a", "/a", "/usr/a"]) == ("/usr /usr/a", :inside)
expect route(["/l -> {each("lib", "lib/", "lib/.")}"]) == ("", :outside("/usr/lib"))

// `last_directory` is how the chain's last link spells the directory of the file that it leads to.
fn ending_of_chain(links: Int, last_directory: Str = "/usr/lib") -> Ending {
  var entries: List<Text> = ["/l -> 1", "/{links - 1} -> {last_directory}/a", "/usr/lib/a"]
  for n in 1..links - 1 { entries.push("/{n} -> {n + 1}") }
  route(entries.map(entry => entry[..])).1
}

expect ending_of_chain(40) == :inside and ending_of_chain(41) == :endless
expect ending_of_chain(39, "/lib") == :inside and ending_of_chain(40, "/lib") == :endless
