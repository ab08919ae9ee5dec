# Notes

## Rules that must always hold
The claims for a rule are under the same heading in [src/guarantees.stet](src/guarantees.stet).
Those on saving are in [src/main.stet](src/main.stet).

1. **Placement.** Every file lands in exactly one package or on the discard list, and only a rule
   that I wrote puts it on that list.
2. **Ranking.** The most specific rule decides, wherever it's written in its file and whatever the
   program is called. If equally specific rules disagree, the build stops.
3. **Folding.** Only tiny packages are folded, and only into an ancestor. Folding loses no file and
   no declared requirement: installing a package's files always installs the files of each package
   that it's declared to require.
4. **The base system.** No package holds anything at or below a declared system link, or a file or
   a link at a directory that's spelled out.
5. **Directories.** Every directory that a package needs belongs to it, to a package that it
   requires, or to the base system, whatever the parents.
6. **Links.** A link into another package always makes that package required, however a declared
   system link lets the target be spelled. So installing a package never leaves a dangling link
   that I didn't allow.
7. **Takeovers.** Every file that changes owner produces a takeover declaration, however a declared
   system link lets its path be spelled, and no other file does. Installing a new package, with what
   it requires, upgrades or takes over from every earlier package whose paths clash with its own.
   But a shared directory never forces out a package that's kept or has moved to another program.
8. **Obsoleting.** An upgrade that obsoletes an earlier runtime package always installs the new one.
9. **Keeping.** Nothing obsoletes a package that the summary says is kept, and `keep` never changes
   which package a file goes to.
10. **Saving.** I get all of a release's manifests or none, and nothing that I already had is
    overwritten.

## Other rules

**The listing and the other inputs**
- Inputs are UTF-8, with no ASCII control characters but tabs and newlines, so CR LF is refused.
- A listing is refused if it's empty, lists a path twice, has a device, a pipe or a socket, or has a
  blank line with a tab in it, which is what a name that ends with a newline leaves.
- A link's listed size can't be more than its target's length, since that's what a newline in the
  target leaves. A smaller size, such as 0, is accepted. Earlier manifests are read in the same way.
- A directory that the listing implies but leaves out gets mode 755. Hard links are separate files.
- A previous release is refused if its index and its manifests don't list the same packages. So is
  one whose index has two `runtime` lines, or one that names a package that it doesn't list.
- `--out` can't be `.` or a link, and the folder above it has to exist.

**The policy**
- Making one setting twice in a file is an error. Declaring a label twice, or a requirement twice,
  is harmless.
- A label has to be declared even if the only line that uses it is a setting that an exception
  replaces.
- A loop of parents is reported with every line that's part of it.
- An exception that places nothing gets a warning.
- `{lang}` comes at most once in a pattern. It can't share a name with a wildcard, or have `**` on
  both sides, since then it could match in two ways.
- In a package's name and summary, a locale is in lower case, with `-` for `_` and `@`.
- In a summary, `\#` stands for `#`. Any other backslash stays, and `\{name}` isn't replaced.
- A NAME in `keep` can't have a backslash, since no package's name does. `**` there is two `*`s.

**Packages and their directories**
- A package's size is that of its files plus the lengths of its links' targets.
- A directory is an entry, so a parent may be shipped with nothing but a directory that its children
  share.
- A package uses a directory if it has an entry directly in it, and its description names that
  directory's owner. The owners of the directories further up are required through that one.
- Two packages may require each other.
- The root, and every directory above one of the base system's, belong to the base system too,
  whether or not the build has that one. Past a `system` pattern's first wildcard, only the build's
  directories are known. An exception can add such directories, but can't take one back.

**Links**
- `external` rules are ranked as the others are. One that a link needs can't name a package of this
  build.
- A link is broken if it has `..` after a directory that this build doesn't install and that isn't
  spelled out. Discarded links aren't followed.
- A system link's PATH and TARGET take `{name}` and backslashes as a pattern does. One link may be
  inside another's TARGET, and a path then goes through both. An earlier manifest's entry at PATH
  itself isn't moved to TARGET.
