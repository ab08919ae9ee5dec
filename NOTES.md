# Notes

## Open questions
SPEC.md is a brief, so the file formats and these answers are ours.

- **What makes a rule more specific?** An exception beats the policy. Then a whole path beats a
  pattern, and then the pattern that spells out more characters wins.
- **Who owns a shared directory?** The runtime package does, and the packages that share it require
  the runtime package. Packages never own a directory jointly.
- **What is a package's parent?** It's always the runtime package.
- **Does a link to a directory require everything inside it?** No, only the directory's owner.
  Otherwise one link to `/usr/share/locale` would pull in every language.
- **Which of two versions is newer?** That's the package manager's business. We only insist that
  the new version differs from the previous one.

These can hurt a user, and are for the owner to decide. Each says what happens today.

- **May a link point at a base system's directory that the build lacks?** It stops the build, unless
  an `external` rule such as `external - /tmp` covers it. A `system` rule could be enough.
- **Is every name of two or three small letters a language?** Yes, so `/doc/{lang}/**` makes
  packages for `api` and `css`. The policy could list the languages.
- **Should we notice a file that lost whole lines?** A listing or an earlier manifest that's cut at
  a line's end looks whole, so files or takeovers go missing. The index could count each manifest's
  lines. For a listing, only find's exit code tells.
- **Is the listing's format safe enough?** A link's name that's crafted with both tabs and a newline
  can read as two entries. Only another format, such as one with NUL between fields, rules that out.

## Rules that must always hold
1. Every file lands in exactly one package or on the discard list, and only a rule that I wrote
   puts it on that list.
2. The most specific rule decides, wherever it's written in its file. If equally specific rules
   disagree, the build stops.
3. A link into another package always makes that package required, so installing a package never
   leaves a dangling link that I didn't allow.
4. Every file that changes owner produces a takeover declaration, and no other file does.
5. Every directory that a package needs belongs to it, to a package that it requires, or to the
   base system.
6. Only tiny packages are folded, and folding loses no file.
7. I get all of a release's manifests or none, and nothing that I already had is overwritten.
8. An upgrade that obsoletes an earlier runtime package always installs the new one.
9. No package holds anything at or below a declared system link, or a file or a link at a directory
   that's spelled out.
10. Takeovers and links' requirements go by where a file really is, however a declared system link
    lets its path be spelled.

## Other rules
- The runtime package is always written, even if it's empty. Any other is written only if it has an
  entry. Two packages may require each other.
- Inputs are UTF-8, with no ASCII control characters but tabs and newlines, so CR LF is refused. So
  is a listing that's empty, lists a path twice, has a device, a pipe or a socket, or has a blank
  line with a tab in it, which is what a name that ends with a newline leaves.
- A link's listed size can't be more than its target's length, since that's what a newline in the
  target leaves. A smaller size, such as 0, is accepted. Earlier manifests are read in the same way.
- A directory that the listing implies but leaves out gets mode 755. Hard links are separate files.
- The root, and every directory above one of the base system's, belong to the base system too,
  whether or not the build has that one. Past a `system` pattern's first wildcard, only the build's
  directories are known. An exception can add such directories, but can't take one back.
- A package's size is that of its files plus the lengths of its links' targets.
- In a package's name and summary, a locale is in lower case, with `-` for `_` and `@`.
- `{lang}` comes at most once in a pattern. It can't share a name with a wildcard, or have `**` on
  both sides, since then it could match in two ways.
- `external` rules are ranked as the others are, and can't name a package of this build.
- A link is broken if it takes more than 40 links to follow, as on Linux, or if it has `..` after a
  directory that this build doesn't install and no `system` rule spells out. A wildcard's match
  doesn't count. Discarded links aren't followed.
- In a summary, `\#` stands for `#`. Any other backslash stays, and `\{name}` isn't replaced.
- `--out` can't be `.` or a link, and the folder above it has to exist.
- Making one setting twice in a file is an error. An exception that places nothing gets a warning.
- A directory that changes owner gets a takeover, as a file does.
- A previous release is refused if it has this release's version, or if its index and its manifests
  don't list the same packages. So is one whose index has two `runtime` lines, or one that names a
  package that it doesn't list.
