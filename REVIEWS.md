# Reviews

## 2027-01-09, after `keep` (4955a85)

One bug, which is about speed. I found no answer that SPEC.md, README.md or NOTES.md rules out.

**Tried,** on the built program:
- `keep` with renames, folding, system links, several `--previous`, shared directories and odd NAMEs.
- 1,500 random runs of three releases, against a separate checker for placement, links'
  requirements, takeovers, what's kept and what's obsoleted. They all agreed.
- Escapes, non-ASCII names, dotfiles, odd locales, and a real `/usr` of 148,000 entries.
- Inputs through links, pipes and a FIFO that stalls for 75 s, an emptied manifest, `--out` at or
  inside a `--previous`, and six runs at once into one folder.
- Up to 450,000 files in 4,800 packages.

### Bug: a wildcard rule for each of many packages takes minutes
**Input.** A build shaped like TeX Live, with one rule for each extra package:

    awk 'BEGIN { split("tex doc source fonts", top)
      for (n = 0; n < 450000; n++)
        printf "f\t644\t5000\t/usr/share/texmf-dist/%s/latex/pkg%d/file%d.sty\t\n",
          top[int(n / 4800) % 4 + 1], n % 4800, n }' > listing
    awk 'BEGIN { print "system /usr/share/texmf-dist\nruntime /**"
      for (n = 0; n < 4800; n++)
        printf "extra pkg%d\nextra:pkg%d /usr/share/texmf-dist/*/*/pkg%d/**\n", n, n, n }' > policy
    splitpkg foo 1 --listing listing --policy policy --first-release --out result

**Right answer.** The release, in seconds. README.md gives 5 to 8 seconds for 450,000 files, and the
same split takes 1.4 s if each rule is written as four, with the two `*` spelled out.

**What it did.** It wrote the same manifests, in 146 s. With 250,000 files it took 83 s, against
1.1 s. `/usr/share/texmf-dist/**/pkgN/**` is slow too: 23 s for 200,000 files in 4,000 packages.

### For the owner to decide
I saw each of these, and each could hurt a user. None breaks a written rule. The worst come first.

1. **The summary says `libfoo1 is kept`, with no warning, when it can't stay.** libfoo1 1 requires
   `foo-data = 1`, and release 2 obsoletes foo-data, so the upgrade has to remove libfoo1. README.md's
   limit only speaks of holding back a sibling. That case needs no `require` line: a library in foo's
   `/usr/lib/foo` requires `foo = 1` for the directory.
2. **A kept package is forced out for a file that it gave up a release earlier.** Release 1 has
   `COPYING` in libfoo1, release 2 moves it to foo, and release 3 ships libfoo2 and keeps libfoo1.
   With both as `--previous`, foo says `Takes-Over: libfoo1 < 3`, with a warning. That removes
   libfoo1 2, which shares no path with release 3. Leaving release 1 out loses its takeover instead.
3. **One licence file defeats `keep`** (the first open question in NOTES.md). If libfoo1 and libfoo2
   both have `/usr/share/doc/foo/COPYING`, the build exits 0, warns that libfoo1 can't stay, and ends
   with `libfoo1 is kept`. If libfoo1 was the runtime package and had `/usr/bin/foo`, nothing
   obsoletes it, so no upgrade brings the new program.
4. **A path that changes between a directory and a file or link can go undeclared,** with no warning.
   - With example/policy, foo 1 has the link `/usr/share/man/man3 -> ../foo/pages`, and foo-doc 2 has
     `/usr/share/man/man3/a.3`. The directory is the base system's, so foo-doc neither takes over
     from foo nor requires it. Beside foo 1, it would be unpacked through the old link.
   - A hand-written manifest gives the kept libfoo1 `/usr/lib/foo/libfoo.so.1`, with no line for the
     directory. foo 2 has a file at `/usr/lib/foo`, and there's no takeover.
5. **A directory that only a `system` wildcard matches is taken to exist.** With example/policy,
   `/usr/share/locale/de` is in no manifest, and foo's link to it requires nothing, though only
   foo-lang-de has anything there. A package may also ship a link at `/usr/share/man/man1`.
6. **A kept package is forgotten by the next release.** Release 3, with only release 2 as
   `--previous`, ships `/usr/lib/libfoo.so.1` again with no takeover from the kept libfoo1.
7. **More names count as languages than README.md's limit says.** `language /usr/share/foo/{lang}/**`
   makes foo-lang-git-core, foo-lang-app-icon and, for a sound file, foo-lang-pop.mp3.
8. **An empty `--out` folder loses its group.** One with mode 2770 and a team's group came back as
   750 with the user's own group, so the team can't read the release.
9. **A `--previous` whose files are links to another folder is refused,** with exit 2 and advice to
   edit package.stet, which a user doesn't have. A link to the folder itself works.
10. **Settled limits that still give exit 0 and no warning:** an emptied earlier manifest loses its
    takeovers; version 1 after version 2 writes `Takes-Over: foo < 1`; a link to a directory doesn't
    bring the files in it; a folded package that an `external` rule names isn't obsoleted; and a new
    runtime package isn't installed if another kind takes the old one's name.

## 2027-01-09, a second look, where the first didn't (578858d)

I found no new bug. The code hasn't changed, so the slow case above is still open.

**Tried,** on the built program:
- 3,000 random builds with parents, folding, `require`, `require-runtime`, `require-external` and
  exceptions that replace settings, against a separate checker written from README.md. It compared
  manifests, sizes, requirements, reasons, `Provides`, the summary and whether the build stops. All
  agreed. For 2,667 of them I piped the manifests back in as the next listing, and got the same split.
- Renames, a package that moves to another program, loops of parents, odd numbers in a listing, `?`
  on characters of several bytes, and odd spellings of `--out` and `--previous`.
- SIGTERM, SIGKILL and a limit on file size during a save, 32 file descriptors, and a full or closed
  output. No part of a release appeared, and a rerun cleared up after a killed save.
- 450,000 files with 96,000 `require` lines, with 30 `--previous`, and with hand-written manifests
  that share directories. Also 200,000 links in chains of 40. Each took 7 s or less. Moving 450,000
  files to new packages is slower: 8 s for 4,800 packages, and 15 s for 9,600.

### For the owner to decide
I saw what's written in each case, but ran no package manager on it. None breaks a written rule.
Each gives exit 0 and no warning unless it says otherwise. The worst come first.

1. **A package can require another program's package and force it out.** foo 11 shipped foo-fonts,
   which is now a program of its own. foo 12 has `external foo-fonts /usr/share/foo/fonts/**` and the
   link `/usr/share/foo/default.ttf -> fonts/a.ttf`. It says `Requires: foo-fonts` and, just for the
   directory `/usr/share/foo`, `Takes-Over: foo-fonts < 12`. So foo can't be installed until foo-fonts
   reaches version 12. README.md's limit only speaks of missing a higher version.
2. **The length of a program's name decides which rule wins,** since `{name}` counts as its letters.
   Take `documentation /usr/share/doc/{name}/**` and `discard /usr/share/doc/*/INSTALL` in one policy.
   zlib's INSTALL is discarded, fontconfig's is shipped, and openssl's build stops on a tie.
3. **A policy that's cut inside a line is accepted,** though a listing isn't. example/policy, cut just
   after `discard       /usr/lib/**`, discards `libfoo.so.1` and the plugins.
4. **An upgrade loses a translation or a manual that outgrows its fold limit.** With example/policy,
   foo 1 holds a German `foo.mo` of 2,000 bytes and provides foo-lang-de. In release 2 it has 2,100
   bytes, so foo-lang-de takes it over, and nothing makes an upgrade install that package.
5. **A rename loses the other packages if their paths have the program's name.** bar-dev, bar-doc and
   bar-lang-de had `bar.h`, `/usr/share/doc/bar` and `bar.mo`. Only foo obsoletes them, so their users
   don't get foo-dev, foo-doc or foo-lang-de.
6. **After a rename, one package can force out a name that another provides.** With `formerly bar`,
   `name documentation bar-doc` and bar-doc folded into foo-dev, foo-dev provides bar-doc. If foo took
   one of its files, foo says `Takes-Over: bar-doc` and `Obsoletes: bar-doc`, with no version. Where
   those match provided names too, foo-dev can't be installed beside foo, which it requires.
7. **Folding can make every user install the development package.** With example/policy, a tiny
   foo-doc has a link to `/usr/include/foo.h`. It's folded, so foo requires foo-dev.
8. **An exception can't take back a line of the policy's that's wrong for one program.** With
   `require-external runtime glibc` in the policy, glibc's own build stops. With `system /var/*/*`,
   no manifest has foo's `/var/lib/foo`, or its mode 700. An exception for it only gets a warning.
9. **A summary is cut at `#`.** `describe runtime The #1 greeter` gives `Summary: The`.
10. **Some real locales aren't languages.** With example/policy, `ca-valencia`, `ja-JP-mac` and
    `de_CH_1901` go to the runtime package. `zh_CN` and `zh_CN.UTF-8` make two packages.
11. **Limits that README.md or NOTES.md names, and that the first review didn't list:**
    - A link named `a<TAB>foofoo<NEWLINE>f<TAB>4755<TAB>1`, to `/etc/x`, beside a file `foofoo`, puts
      a setuid `/etc/x` in the manifest, though the build has no such file.
    - A listing that's cut at a line's end obsoletes the packages whose lines were lost.
    - A program of 3 MB with 140 hard links, as git has, gets a size of 423 MB.
    - One Latin-1 file name gives exit 2, even if a rule discards that file.
