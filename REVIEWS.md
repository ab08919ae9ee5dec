# Reviews

## 2027-01-09, after `keep` (4955a85)

One bug, which is about speed. I found no answer that SPEC.md, README.md or NOTES.md rules out.

**Tried,** on the built program:
- `keep` with renames, folding, system links, several `--previous`, shared directories and odd NAMEs.
- 1,500 random runs of three releases, against a separate checker for placement, links'
  requirements, takeovers, what's kept and what's obsoleted. They all agreed.
- Escapes, non-ASCII names, dotfiles, odd locales, and a real `/usr` of 148,000 entries.
- Inputs through links, pipes and a FIFO that stalls for 75 s, an emptied manifest, `--out` at or
  inside a `--previous`, and six runs at once into one folder.
- Up to 450,000 files in 4,800 packages.

### Bug: a wildcard rule for each of many packages takes minutes
**Input.** A build shaped like TeX Live, with one rule for each extra package:

    awk 'BEGIN { split("tex doc source fonts", top)
      for (n = 0; n < 450000; n++)
        printf "f\t644\t5000\t/usr/share/texmf-dist/%s/latex/pkg%d/file%d.sty\t\n",
          top[int(n / 4800) % 4 + 1], n % 4800, n }' > listing
    awk 'BEGIN { print "system /usr/share/texmf-dist\nruntime /**"
      for (n = 0; n < 4800; n++)
        printf "extra pkg%d\nextra:pkg%d /usr/share/texmf-dist/*/*/pkg%d/**\n", n, n, n }' > policy
    splitpkg foo 1 --listing listing --policy policy --first-release --out result

**Right answer.** The release, in seconds. README.md gives 5 to 8 seconds for 450,000 files, and the
same split takes 1.4 s if each rule is written as four, with the two `*` spelled out.

**What it did.** It wrote the same manifests, in 146 s. With 250,000 files it took 83 s, against
1.1 s. `/usr/share/texmf-dist/**/pkgN/**` is slow too: 23 s for 200,000 files in 4,000 packages.

### For the owner to decide
I saw each of these, and each could hurt a user. None breaks a written rule. The worst come first.

1. **The summary says `libfoo1 is kept`, with no warning, when it can't stay.** libfoo1 1 requires
   `foo-data = 1`, and release 2 obsoletes foo-data, so the upgrade has to remove libfoo1. README.md's
   limit only speaks of holding back a sibling. That case needs no `require` line: a library in foo's
   `/usr/lib/foo` requires `foo = 1` for the directory.
2. **A kept package is forced out for a file that it gave up a release earlier.** Release 1 has
   `COPYING` in libfoo1, release 2 moves it to foo, and release 3 ships libfoo2 and keeps libfoo1.
   With both as `--previous`, foo says `Takes-Over: libfoo1 < 3`, with a warning. That removes
   libfoo1 2, which shares no path with release 3. Leaving release 1 out loses its takeover instead.
3. **One licence file defeats `keep`** (the first open question in NOTES.md). If libfoo1 and libfoo2
   both have `/usr/share/doc/foo/COPYING`, the build exits 0, warns that libfoo1 can't stay, and ends
   with `libfoo1 is kept`. If libfoo1 was the runtime package and had `/usr/bin/foo`, nothing
   obsoletes it, so no upgrade brings the new program.
4. **A path that changes between a directory and a file or link can go undeclared,** with no warning.
   - With example/policy, foo 1 has the link `/usr/share/man/man3 -> ../foo/pages`, and foo-doc 2 has
     `/usr/share/man/man3/a.3`. The directory is the base system's, so foo-doc neither takes over
     from foo nor requires it. Beside foo 1, it would be unpacked through the old link.
   - A hand-written manifest gives the kept libfoo1 `/usr/lib/foo/libfoo.so.1`, with no line for the
     directory. foo 2 has a file at `/usr/lib/foo`, and there's no takeover.
5. **A directory that only a `system` wildcard matches is taken to exist.** With example/policy,
   `/usr/share/locale/de` is in no manifest, and foo's link to it requires nothing, though only
   foo-lang-de has anything there. A package may also ship a link at `/usr/share/man/man1`.
6. **A kept package is forgotten by the next release.** Release 3, with only release 2 as
   `--previous`, ships `/usr/lib/libfoo.so.1` again with no takeover from the kept libfoo1.
7. **More names count as languages than README.md's limit says.** `language /usr/share/foo/{lang}/**`
   makes foo-lang-git-core, foo-lang-app-icon and, for a sound file, foo-lang-pop.mp3.
8. **An empty `--out` folder loses its group.** One with mode 2770 and a team's group came back as
   750 with the user's own group, so the team can't read the release.
9. **A `--previous` whose files are links to another folder is refused,** with exit 2 and advice to
   edit package.stet, which a user doesn't have. A link to the folder itself works.
10. **Settled limits that still give exit 0 and no warning:** an emptied earlier manifest loses its
    takeovers; version 1 after version 2 writes `Takes-Over: foo < 1`; a link to a directory doesn't
    bring the files in it; a folded package that an `external` rule names isn't obsoleted; and a new
    runtime package isn't installed if another kind takes the old one's name.
