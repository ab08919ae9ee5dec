# splitpkg

splitpkg is a command for the maintainers of a distribution, who turn each upstream build into
several installable packages. You give it a listing of the build's files and a policy that says
which files go where. It divides them into runtime, development, documentation, language and extra
packages, and writes each package's manifest and description. Given the earlier releases too, it
adds the declarations that an upgrade needs when files change packages. It doesn't build or install
the packages themselves.

## Try it

Build the command, in this folder:

    stet release -o out/splitpkg

[example/listing-1.0](example/listing-1.0) lists the files of a small program called greet, and
[example/policy](example/policy) is a distribution's policy:

    # Directories that the base system owns.
    system /etc /usr /usr/bin /usr/include /usr/lib /usr/lib/pkgconfig /usr/share /usr/share/doc
    system /usr/share/man /usr/share/man/** /usr/share/locale /usr/share/locale/**

    runtime       /**
    development   /usr/include/** /usr/lib/*.so /usr/lib/*.a /usr/lib/pkgconfig/**
    documentation /usr/share/doc/** /usr/share/man/**
    runtime       /usr/share/doc/{name}/COPYING
    language      /usr/share/locale/{lang}/** /usr/share/man/{lang}/**
    discard       /usr/lib/**/*.la

    fold documentation 4096
    fold language 2048
    require-runtime language yes

    external - /run/** /dev/null

The lines in the middle say where files go, and the most specific one that matches a file wins. The
`fold` lines merge a package into the runtime package if it has fewer bytes than they give. Split
greet's first release:

    mkdir -p tmp
    out/splitpkg greet 1.0 --listing example/listing-1.0 --policy example/policy \
      --first-release --out tmp/greet-1.0

That writes the manifests and descriptions to `tmp/greet-1.0`, and prints a summary:

    package        files   bytes
    greet              5  121600
    greet-dev          2    4213
    greet-doc          2   54300
    greet-lang-de      1    7400
    (discarded)        1     950
    greet-lang-pt-br is folded into greet

In release 2.0, greet's own [exceptions](example/exceptions) to the policy move a script to the
development package, and the Brazilian translation has grown too large to fold. Split it with
release 1.0 as the previous one:

    out/splitpkg greet 2.0 --listing example/listing-2.0 --policy example/policy \
      --exceptions example/exceptions --previous tmp/greet-1.0 --out tmp/greet-2.0
    cat tmp/greet-2.0/greet-dev.description

The summary counts the two files that changed packages, and greet-dev's description says that it
takes the script over from greet:

    package           files   bytes
    greet                 4  120130
    greet-dev             3    5113
    greet-doc             2   54300
    greet-lang-de         1    7400
    greet-lang-pt-br      1    6900
    (discarded)           1     950
    2 takeovers declared
    Package: greet-dev
    Version: 2.0
    Program: greet
    Summary: Development files for greet
    Installed-Size: 5113
    Requires: greet = 2.0
      for the link /usr/lib/libgreet.so
    Takes-Over: greet < 2.0
      /usr/bin/greet-config

## The command

The command takes the program's name, the release's version and these options. Only `--previous`
can be repeated.

| Option | Meaning |
|-|-|
| `--listing FILE` | This file lists the build's files. |
| `--policy FILE` | This file has the distribution's policy. |
| `--exceptions FILE` | This optional file has the program's own exceptions to the policy. |
| `--previous FOLDER` | This folder has an earlier release. Give one for each release that users may upgrade from. |
| `--first-release` | There's no earlier release. Give either this or `--previous`. |
| `--out FOLDER` | The results go in this folder, which has to be new or empty. |

| Exit code | Meaning |
|-|-|
| 0 | The release was written. |
| 1 | The build stopped: rules disagree, no rule places a file, a link is broken, names clash, or a package would clash with the base system. |
| 2 | An argument or an input can't be used. |
| 3 | The release couldn't be saved. |
| 101 | The summary couldn't be printed, though the release was written. A crash gives this too. |

### The listing

Each line of the listing is an *entry*: a file, a directory or a symbolic link. It has a kind (`f`,
`d` or `l`), an octal mode, a size, a path and a link's target, separated by tabs, and ends with a
newline. For a build that's installed in the folder `stage`, GNU find prints it:

    find stage -printf '%y\t%m\t%s\t/%P\t%l\n' > listing

### The results

| File | Contents |
|-|-|
| `NAME.manifest` | The package's entries, sorted by path, in the listing's format. |
| `NAME.description` | Its name, version, summary and size, and its declarations. |
| `discarded` | Each discarded path, and the rule that discarded it. |
| `system-directories` | The build's directories that the base system owns, and so no package does. |
| `index` | `program NAME`, `version VERSION`, `runtime NAME` for the runtime package, and a `package NAME` line for each package. |

`--previous` reads only the index and the manifests, so you can write those for a release that was
split some other way.

A description's declarations tell the package manager how the package relates to others. P is a
package's name, and V is this release's version.

| Declaration | Meaning |
|-|-|
| `Requires: P = V`, or `Requires: P` | P has to be installed too. The next line gives one reason, which is `by policy` if there's no other. |
| `Provides: P = V` | P was too small to ship, and its entries were folded into this package. |
| `Takes-Over: P < V`, or `Takes-Over: P` | The paths below used to be P's, or to have entries of P's in them. This package may replace them, and an older P has to be upgraded or removed. |
| `Obsoletes: P < V`, or `Obsoletes: P` | P is no longer shipped. An upgrade removes it, and installs this package. |

## Writing a policy

The policy and the exceptions have the same statements, one on each line. A word that starts with
`#` begins a comment, and `{name}` stands for the program's name.

A KIND is `runtime`, `development`, `documentation`, `language` or `extra:LABEL`, where `language`
means each language package. An exception's setting for a kind replaces the policy's, but `require`,
`require-external` and `keep` lines from both files add up.

### Placing files

| Statement | Meaning |
|-|-|
| `runtime`, `development` or `documentation PATTERN...` | Put matching files in that package. |
| `language PATTERN...` | Put them in the package for the language that `{lang}` matches. |
| `language:de PATTERN...` | Put them in that language's package. |
| `extra LABEL...` | Declare extra packages, such as `libs` or `tools`. A LABEL has small letters, digits and `-`, and begins with a letter. |
| `extra:LABEL PATTERN...` | Put matching files in that extra package. Either file may declare it, on any line. |
| `discard PATTERN...` | Put them on the discard list. |

In a pattern, `*` and `?` match within one name, and `**` matches any number of names, even none.
`{lang}` matches a locale, such as `de`, `pt_BR` or `sr@latin`. A backslash makes the next character
literal, which a space, `[` and `{` need.

**The most specific rule wins,** whatever their order. An exception beats the policy. Then a whole
path beats a pattern, and then the pattern with more literal characters wins. Slashes don't count,
and `{lang}` and `{name}` each count as one. A path with `{name}` and no wildcard is still whole,
and whole paths are equally specific. If the most specific rules disagree, the build stops.

### Names and summaries

| Statement | Meaning |
|-|-|
| `name KIND NAME` | Set the package's name. The defaults are `{name}`, `{name}-dev`, `{name}-doc`, `{name}-lang-{lang}` and `{name}-LABEL`. |
| `describe KIND TEXT` | Set the summary in the package's description. |

### Parents, directories and folding

| Statement | Meaning |
|-|-|
| `parent KIND PARENT` | Set the package's parent. PARENT is any KIND but `language`. The default is `runtime`, which has no parent. Parents can't form a loop, and being one doesn't make a package required. |
| `fold KIND BYTES` | Fold a package that's smaller than this into its parent. The default, 0, folds nothing. |

**A directory follows its contents.** It belongs to the one package that uses it. If several do, it
belongs to their nearest common ancestor, counting each as its own ancestor, and they require that
package. Rules only place a directory that's empty, or whose contents are all discarded, so write
`/some/directory/**` to move its files.

**A tiny package is folded into its parent.** Children are settled first, and a parent's size
includes what it received. A package *exists* if it has an entry, its own or received, and the
runtime package always does. One that exists is either shipped or folded. Its *holder* is itself if
it's shipped, and else the ancestor that ends up with its entries, which provides its name.

### The base system

The base system is what's on a machine before any of the program's packages is installed.

| Statement | Meaning |
|-|-|
| `system PATTERN...` | The base system owns these directories. |
| `system-link PATH TARGET` | The base system has a link at PATH to the directory TARGET, as in `system-link /lib /usr/lib`. |

**No package replaces a directory of the base system.** A `system` rule *spells out* the directories
in its pattern before any wildcard, so `/usr/share/man/**` spells out `/usr`, `/usr/share` and
`/usr/share/man`. Packaging a file or a link at one of them stops the build. A wildcard's match
doesn't count.

**A system link's** PATH and TARGET are absolute paths other than `/`, with no wildcards, `.` or
`..`. TARGET and the directories above PATH count as spelled out. A PATH can't be declared twice, or
be spelled out itself, in either file. Packaging anything at or below PATH stops the build, so move
those paths below TARGET, or discard them with `discard PATH/**`. An earlier manifest's path below
PATH counts as that path below TARGET, and a takeover lists the new path.

### Requirements

| Statement | Meaning |
|-|-|
| `require KIND OTHER...` | KIND's holder requires OTHER's holder, at this version, unless either doesn't exist or they have one holder. OTHER is any KIND but `language`. |
| `require-external KIND NAME...` | If KIND exists, its holder requires another program's package, with no version, and the build stops if it ships or folds a package called NAME. |
| `require-runtime KIND yes` or `no` | KIND's holder requires the runtime package, even if no link or directory calls for it. The default is `no`. |
| `external PACKAGE PATTERN...` | Another program's package has these paths, so a link to one requires it. With `-` as the package, the link may dangle. |

**A link requires** the owner of its target, and of each link and directory on the way. A link that
loops stops the build, as does one that takes more than 40 links to follow. So does one to a
discarded or missing file, unless an `external` rule covers it. A system link on the way is followed
as on Linux, and counts toward those 40. It requires no package itself, and `external` rules see the
path that it leads to.

## Upgrades

An earlier package is one that any `--previous` lists. Two statements are only about those.

| Statement | Meaning |
|-|-|
| `keep NAME...` | Leave these earlier packages installed, as in `keep lib{name}*`. A NAME may have `*` and `?`, and has to match a package's whole name. One that keeps nothing is harmless. |
| `formerly PROGRAM` | Accept a previous release that has this other name. |

### What became of an earlier package

The first row that fits an earlier package says what became of it. A package is *external* if an
`external` rule or `require-external` names it, even for a KIND that doesn't exist.

| The package is | When |
|-|-|
| shipped | This release ships a package of that name. |
| folded | This release folds a package of that name. Unless it's external, it counts as gone in all that follows. |
| moved | It's external, so another program now ships it. |
| kept | A `keep` NAME matches it. Even a runtime package can be kept. |
| gone | None of those fits. |

A kept package stays installed beside the new release. It gets no manifest and isn't in the index,
and the summary ends with `PACKAGE is kept`. The descriptions say nothing about it, unless it's
taken over from. Then the build gives a warning, since the two can't be installed together.

### Takeovers

A package *takes over* each path that changes owner, by a `Takes-Over` line in its description.

**A path changes owner** if a package has it, and an earlier package of another name had it. There
are two more ways, which count in the same way for obsoleting and for warnings:
- A file or a link takes its path over from every earlier package of another name with an entry
  below it, even if that manifest has no line for the directory.
- Where an earlier file or link is now a base system's directory, each package of another name with
  an entry anywhere below takes that path over, once.

**A kept or moved package shares its directories.** A path that's a directory both there and in this
release gets no takeover, unless that package also had a file or a link there in another release.
Its files and links are taken over as any others are.

### Obsoleting

A package *obsoletes* an earlier one by an `Obsoletes` line, so that an upgrade installs it in that
one's place. Only a package that's gone is obsoleted, so an external one never is.

- It's obsoleted by each package that took from it a path that's now a file or a link.
- If another program's release lists it, it's also obsoleted by its *successors*: the holder of each
  existing package that would have its name, if `{name}` stood for that program. So when bar becomes
  foo, foo-dev obsoletes bar-dev. The runtime package can be a successor too.
- The runtime package obsoletes it if nothing else does, and also if it was an earlier release's
  runtime package. If an index has no `runtime` line, each of its packages counts as one.

That goes for a folded package too, so it isn't always obsoleted by its holder.

**Taking over a base system's directory doesn't make the taker obsolete the giver.** Otherwise one
old link at `/usr/share/locale` would install every language.

### Versions

**After a rename,** the two programs' versions can't be compared. So if a package is gone or kept,
and any earlier release with another program's name lists it, its declarations have no version, as
in `Takes-Over: bar` and `Obsoletes: bar`. All others have `< V`, so **a package that keeps its name
needs a higher version** than it had. splitpkg doesn't check that, since only the package manager
knows which of two versions is newer.

## Speed

A build of 450,000 files takes 5 to 8 seconds and 335 MB. Thousands of rules are no slower, so long
as each spells out a whole name of its own, as `/**/pkg1/**` does. If they differ only inside a name
that has a wildcard, as `/**/pkg1-*` and `/**/pkg2-*` do, it can take minutes.

## Limits

### Inputs and results

- **A file that lost whole lines looks whole.** If a listing or an earlier manifest is cut at a
  line's end, files or takeovers go missing. For a listing, check find's exit code.
- **A policy that's cut short may look whole,** even if it's cut inside a line, since its last line
  needs no newline. `discard /usr/lib/**/*.la` can become `discard /usr/lib/**`.
- **A link's name that's crafted with both tabs and a newline** can read as two entries.
- **Files in a `--previous` can't be links out of it.** The folder itself can be a link.
- **An empty `--out` loses its mode and group,** since a new folder replaces it.

### Languages, directories and links

- **Every name of two or three small letters is a language,** so `/doc/{lang}/**` makes packages for
  `api` and `css`.
- **A release's packages never own a directory jointly.** One of them may with a package that's
  kept, or that has moved to another program.
- **A link to a directory requires only the directory's owner,** and not those of what's inside it.
  Otherwise one link to `/usr/share/locale` would pull in every language.
- **A link to a base system's directory that the build lacks stops the build,** unless an `external`
  rule such as `external - /tmp` covers it. That goes for a system link's TARGET too.

### Upgrades

- **An upgrade doesn't install a package that outgrew its fold limit.** That package takes its files
  over from their old holder, which isn't gone, so users lose them until they install it.
- **If another kind of package takes the old runtime package's name,** that package isn't gone. So
  nothing obsoletes it, and an upgrade may not install the new runtime package. `require-runtime`
  covers that.
- **A folded package that an `external` rule names isn't obsoleted,** though its name is provided
  and its paths are taken over. The build only stops if a link needs that rule.

### Kept packages

- **A kept package can be forced out by its own requirements,** which aren't read. If it requires a
  sibling at its old version, it has to go or hold back that sibling's upgrade.
- **A kept package can be forced out for a file that it has in any `--previous`,** even one that a
  later version of it gave up. The build warns and goes on, and nothing obsoletes the package.
- **A later release only knows of a kept package from a `--previous` that lists it.** Without one,
  it's neither obsoleted nor taken over from.

### Versions and renames

- **Versions aren't put in order.** The new one only has to differ from each earlier one.
- **A renamed program can't keep its version.** `bar` 1 is refused as the previous release of
  `foo` 1.
- **A takeover from a package that moved to another program says `< VERSION`,** even after a rename,
  since that package isn't gone. So it misses a higher version.

## What's proved, and what's tested

These rules are proved of every release that's saved. The proofs begin once the inputs have been
parsed, and end before the release is turned into text. What they take on trust, and the jobs that
are only tested, are listed after them.

### Proved: where files go

- **Nothing is left out.** Every entry of the listing is split, no path comes twice, and only
  directories are added.
- **Every entry is in exactly one place:** a package, the discard list or, for a directory, the base
  system.
- **The most specific rule decides.** Before folding, a file is where the most specific of the rules
  that match it put it. If equally specific rules disagree about it, nothing is saved.
- **A directory follows its contents.** It's the base system's if the policy says so, or if one
  inside it is. Otherwise, before folding, it goes to the nearest common ancestor of the packages
  that use it. Rules place it only if it's empty, or all that's in it is discarded.
- **No package holds anything at a spelled-out directory, or at or below a system link.**
- **A package is folded just when it exists and is under its limit,** counting all that it received.
  The runtime package never is. A folded package's entries go to its nearest ancestor that isn't
  folded, which is shipped, and no other entries move.
- **No two packages of a release share a name.**

### Proved: what a package requires

- **An entry's directory is installed with it.** The directory belongs to the entry's package, to
  one that it requires, or to the base system.
- **A link leads to the same place with just its package and what that requires** as it does with
  every package installed. Its package requires the owner of its target, and of each link and
  directory on the way. A link that leaves the build requires the package that its `external` rule
  names, and may dangle if that's `-`.
- **A declared requirement survives folding.** Installing a package's files installs the files of
  each package that `require` or `require-runtime` names for it. Its holder also requires each
  package that `require-external` names for it.

### Proved: upgrades

- **Takeovers are exactly the changes of owner,** in the three ways above. The one exception is a
  directory that a kept or moved package only ever had as a directory, so that never forces one out.
- **No clash is left.** Installing a package, with what it requires, upgrades or takes over from
  every earlier package that had a file or a link at or above one of its paths, or had anything at
  or below one of its files or links.
- **Each earlier package is shipped, folded, moved, kept or gone** just as the table above says.
  That doesn't prove that a kept one can stay installed: a takeover, or its own requirements, may
  still force it out.
- **An earlier package that's gone is obsoleted** by just the packages that took a file or a link
  from it, by its successors, and by the runtime package if there are none of those or if it was a
  runtime package. So an upgrade that obsoletes an earlier runtime package installs the new one.
- **No other package is obsoleted:** none that's still shipped, that's kept or that's external.
- **After a rename,** just the old program's packages that are gone or kept have no version in their
  declarations.
- **Every `--previous` counts,** with each manifest that its index lists.

The command is also proved to save only the text that was made from that release, so it saves
nothing if the build stops.

### What the proofs take on trust

- The base system has the links that are declared, the directories that are spelled out, and every
  directory in `system-directories`. That includes those that only a wildcard matched, such as
  `/usr/share/locale/de`. No package installs them, so a link to one can dangle on a machine that
  lacks it. Nothing is known about other links there, or in other programs' packages.
- Linux looks up a path as [src/lookup.stet](src/lookup.stet) says. Even without that, a link that
  gives a packaged path directly, with no `.` or `..`, is proved to require its owner.
- The earlier manifests are complete, and none has a file or a link at `/`. A directory that one
  leaves out is only taken over by a file or a link.
- The new version is higher than the earlier ones, or a declaration with `< V` misses them.

Two things are checked on every run: that the parents have no loop, and that an index lists all of
its folder's manifests. The proofs say nothing of a run that crashes.

### What's only tested

The rules above rest on these jobs, which are only tested:

- Parsing the inputs, and writing the text of the results and the summary.
- Matching one name against `*`, `?` or `{lang}`, in a pattern or in `keep`, and counting a
  pattern's literal characters. How `**` divides a path is proved.
- Working out which directories a `system` rule covers or spells out, and where an earlier path
  below a system link really is.
- Working out an entry's size and language, and a package's limit, parent, declared requirements and
  name, for this program or a former one.
- Telling from an index which packages were runtime packages.

It's also only tested that nothing needless is required, that each requirement gives the right
reason, that `keep` moves no file, that another program's package isn't required under the name of
one of this build's, and that a sound build isn't stopped. The main tests are these:

- Generated builds are compared with a plain model, in every file that's written, and whether they
  stop. So are runs of four releases, each of which reads back the ones before it.
- Generated builds are split with and without `keep`, which may change no manifest. No description
  may obsolete a package that the summary says is kept.
- Pairs of patterns are ranked for programs with names of several lengths, against a count by hand.
- 450,000 files are split by 4,800 rules with wildcards, which have to give the same release as
  they do spelled out, in about the same time.
- Listings are cut at random, and links are given odd targets. No line may be misread.
- Random builds are installed on a real disk, where the kernel tries their relative links, with and
  without system links, and with random parents.
- Simulated crashes, disk failures and simultaneous runs test that a release is saved whole or not
  at all.

To run the proofs and all of the tests:

    stet prove --thorough
    stet test --thorough --scripts

[src/guarantees.stet](src/guarantees.stet) has the exact claims, and [src/scenes](src/scenes) has
the tests of the whole command. [NOTES.md](NOTES.md) lists the rules that must always hold, and the
finer rules that this page leaves out.
