# Notes

## Open questions
Each says what happens today. The limits that the owner has settled are in README.md.

- **Does taking over a base system's directory make a package obsolete the giver?** It doesn't. The
  takeover counts as any change of owner does, and only a path that's now a file or a link leads to
  `Obsoletes`. Otherwise one old link at `/usr/share/locale` would install every language.

## Rules that must always hold
1. Every file lands in exactly one package or on the discard list, and only a rule that I wrote
   puts it on that list.
2. The most specific rule decides, wherever it's written in its file. If equally specific rules
   disagree, the build stops.
3. A link into another package always makes that package required, so installing a package never
   leaves a dangling link that I didn't allow.
4. Every file that changes owner produces a takeover declaration, and no other file does.
5. Every directory that a package needs belongs to it, to a package that it requires, or to the
   base system, whatever the parents.
6. Only tiny packages are folded, only into an ancestor, and folding loses no file.
7. I get all of a release's manifests or none, and nothing that I already had is overwritten.
8. An upgrade that obsoletes an earlier runtime package always installs the new one.
9. No package holds anything at or below a declared system link, or a file or a link at a directory
   that's spelled out.
10. Takeovers and links' requirements go by where a file really is, however a declared system link
    lets its path be spelled.
11. A declared requirement survives folding: installing a package's files always installs the files
    of each package that it's declared to require.
12. Nothing obsoletes a package that the summary says is kept.
13. `keep` never changes which package a file goes to.
14. A shared directory never forces out a package that's kept or has moved to another program.
15. Which of two patterns is more specific never depends on the program's name.
16. Installing a new package, with what it requires, upgrades or takes over from every earlier
    package whose paths clash with its own.

## Other rules
- The runtime package is always written, even if it's empty. Any other is written only if it has an
  entry, its own or received, and isn't folded. A directory is an entry, so a parent may be written
  with nothing but a directory that its children share. Two packages may require each other.
- A package uses a directory if it has an entry directly in it, and its description names that
  directory's owner. The owners of the directories further up are required through that one.
- A label has to be declared even if the only line that uses it is a setting that an exception
  replaces. Declaring a label twice, or a requirement twice, is harmless.
- A loop of parents is reported with every line that's part of it.
- An earlier package that's now folded is obsoleted as any other is, so not always by its holder.
- The runtime package can be a successor as any holder can. It then obsoletes the old package even
  if another one does too.
- Inputs are UTF-8, with no ASCII control characters but tabs and newlines, so CR LF is refused. So
  is a listing that's empty, lists a path twice, has a device, a pipe or a socket, or has a blank
  line with a tab in it, which is what a name that ends with a newline leaves.
- A link's listed size can't be more than its target's length, since that's what a newline in the
  target leaves. A smaller size, such as 0, is accepted. Earlier manifests are read in the same way.
- A directory that the listing implies but leaves out gets mode 755. Hard links are separate files.
- The root, and every directory above one of the base system's, belong to the base system too,
  whether or not the build has that one. Past a `system` pattern's first wildcard, only the build's
  directories are known. An exception can add such directories, but can't take one back.
- A package's size is that of its files plus the lengths of its links' targets.
- In a package's name and summary, a locale is in lower case, with `-` for `_` and `@`.
- `{lang}` comes at most once in a pattern. It can't share a name with a wildcard, or have `**` on
  both sides, since then it could match in two ways.
- `external` rules are ranked as the others are. One that a link needs can't name a package of this
  build.
- A link is broken if it takes more than 40 links to follow, as on Linux, or if it has `..` after a
  directory that this build doesn't install and that isn't spelled out. A wildcard's match
  doesn't count. Discarded links aren't followed.
- A system link's PATH and TARGET take `{name}` and backslashes as a pattern does. One link may be
  inside another's TARGET, and a path then goes through both. An earlier manifest's entry at PATH
  itself isn't moved to TARGET.
- In a summary, `\#` stands for `#`. Any other backslash stays, and `\{name}` isn't replaced.
- `--out` can't be `.` or a link, and the folder above it has to exist.
- Making one setting twice in a file is an error. An exception that places nothing gets a warning.
- A directory that changes owner gets a takeover, as a file does, unless it was only ever a
  directory in a package that's kept or has moved to another program.
- A NAME in `keep` can't have a backslash, since no package's name does. `**` there is two `*`s.
- A previous release is refused if it has this release's version, or if its index and its manifests
  don't list the same packages. So is one whose index has two `runtime` lines, or one that names a
  package that it doesn't list.
