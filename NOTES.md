# Notes

## Open questions
SPEC.md is a brief, so the file formats and these answers are ours.

- **What makes a rule more specific?** An exception beats the policy. Then a whole path beats a
  pattern, and then the pattern that spells out more characters wins.
- **Who owns a shared directory?** The runtime package does, and the packages that share it require
  the runtime package. Packages never own a directory jointly.
- **What is a package's parent?** It's always the runtime package.
- **Does a link to a directory require everything inside it?** No, only the directory's owner.
  Otherwise one link to `/usr/share/locale` would pull in every language.
- **Which of two versions is newer?** That's the package manager's business. We only insist that
  the new version differs from the previous one.

## Rules that must always hold
1. Every file lands in exactly one package or on the discard list, and only a rule that I wrote
   puts it on that list.
2. The most specific rule decides, wherever it's written in its file. If equally specific rules
   disagree, the build stops.
3. A link into another package always makes that package required, so installing a package never
   leaves a dangling link that I didn't allow.
4. Every file that changes owner produces a takeover declaration, and no other file does.
5. Every directory that a package needs belongs to it, to a package that it requires, or to the
   base system.
6. Only tiny packages are folded, and folding loses no file.
7. I get all of a release's manifests or none, and nothing that I already had is overwritten.
