// The text of the files that a release is written as.
import unicode
import ./history { Index }
import ./packages { Name, Need, Package }
import ./policy { Policy }
import ./release { Release }
import ./requirements { Reason }
import ./tree { Tree }

pub data Document { name: Text, text: Text }

// A release, with the inputs that give its entries their paths and its packages their names.
pub data Writer { tree: read Tree, policy: read Policy, release: read Release }

pub fn Writer.documents(self) -> List<Document> {
  var documents: List<Document> = [
    Document { name: "index", text: @index() },
    Document { name: "discarded", text: @discard_list() },
    Document { name: "system-directories", text: @listing(@release.contents.system) },
  ]
  for package in @packages() {
    name = @policy.name_of(package)
    documents.push(Document { name: "{name}.manifest", text: @listing(@members(package)) })
    documents.push(Document { name: "{name}.description", text: @description(package) })
  }

  documents
}

fn Writer.packages(self) -> List<Package> {
  @release.contents.members.keys().sorted_by(package => @policy.name_of(package))
}

fn Writer.members(self, package: Package) -> [Size] { @release.contents.members[package] }

// Many sizes that each fit an Int needn't add up to one.
fn Writer.size(self, members: [Size]) -> i128 { members.sum(at => i128(@tree.entries[at].size())) }

fn Writer.listing(self, members: [Size]) -> Text {
  members.map(at => @tree.entries[at].line()).join("")
}

fn Writer.index(self) -> Text {
  names = @packages().map(package => @policy.name_of(package))
  runtime = @policy.name_of(:runtime)
  Index { program: @policy.program, version: @release.version, runtime, packages: names }.text()
}

fn Writer.discard_list(self) -> Text {
  var text = ""
  for at in @release.contents.discarded {
    :discarded(rule) = @release.fates[at] else panic("only discarded entries are on this list")
    text.add("{@tree.entries[at].path}\t{rule}\n")
  }

  text
}

fn Writer.description(self, package: Package) -> Text {
  var text = "Package: {@policy.name_of(package)}\n"
  text.add("Version: {@release.version}\n")
  text.add("Program: {@policy.program}\n")
  text.add("Summary: {@policy.summary_of(package)}\n")
  text.add("Installed-Size: {@size(@members(package))}\n")
  text.add(@requirements(package))
  text + @provisions(package) + @takeovers(package) + @obsoletions(package)
}

fn Writer.provisions(self, package: Package) -> Text {
  @release.folded
    .filter(folded => @release.holders[folded] == package)
    .map(folded => "Provides: {@policy.name_of(folded)} = {@release.version}\n")
    .sorted()
    .join("")
}

fn Writer.takeovers(self, package: Package) -> Text {
  var by_giver = Map<Name, List<Size>>()
  for takeover in @release.takeovers {
    if takeover.taker == package { by_giver.get_or_insert(takeover.giver, []).push(takeover.at) }
  }

  by_giver
    .map((giver, taken) => {
      paths = taken.sorted().map(at => "  {@tree.entries[at].path}\n")
      "Takes-Over: {@earlier_text(giver)}\n" + paths.join("")
    })
    .sorted()
    .join("")
}

fn Writer.obsoletions(self, package: Package) -> Text {
  @release.obsoletions
    .filter_map(((heir, name)) => {
      if heir == package { "Obsoletes: {@earlier_text(name)}\n" } else { none }
    })
    .sorted()
    .join("")
}

fn Writer.earlier_text(self, name: Name) -> Text {
  if @release.unversioned.has(name) { name } else { "{name} < {@release.version}" }
}

fn Writer.requirements(self, package: Package) -> Text {
  @release.requirements
    .filter_map(((requirer, need), reason) => {
      if requirer != package { return none }
      "Requires: {@need_text(need)}\n  {@reason_text(reason)}\n"
    })
    .sorted()
    .join("")
}

// Another release's sibling may hold different files, so the version has to be this one.
fn Writer.need_text(self, need: Need) -> Text {
  match need {
    :sibling(package) => "{@policy.name_of(package)} = {@release.version}"
    :external(name) => name
  }
}

fn Writer.reason_text(self, reason: Reason) -> Text {
  match reason {
    :link(at) => "for the link {@tree.entries[at].path}"
    :directory(at) => "for the directory {@tree.entries[at].path}"
    :policy => "by policy"
  }
}

// A table for the terminal.
pub fn Writer.summary(self) -> Text {
  var rows: List<List<Text>> = [["package", "files", "bytes"]]
  for package in @packages() { rows.push(@row(@policy.name_of(package), @members(package))) }
  rows.push(@row("(discarded)", @release.contents.discarded))
  var text = unicode.format_table(rows, [:left, :right, :right])
  for package in @release.folded.sorted_by(package => @policy.name_of(package)) {
    holder = @release.holders[package]
    text.add("{@policy.name_of(package)} is folded into {@policy.name_of(holder)}\n")
  }

  if not @release.takeovers.is_empty() {
    text.add("{@release.takeovers.size.with_noun("takeover", "takeovers")} declared\n")
  }

  kept = @release.standings.filter_map((name, standing) => {
    if standing is :kept { copy name } else { none }
  })

  for name in kept.sorted() { text.add("{name} is kept\n") }
  text
}

fn Writer.row(self, title: Str, members: [Size]) -> List<Text> {
  files = members.count(at => @tree.entries[at].content is not :directory)
  [title, "{files}", "{@size(members)}"]
}
