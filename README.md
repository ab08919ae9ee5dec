# splitpkg

Divides one program's installed files into runtime, development, documentation and language
packages. It writes each package's manifest and description, with the declarations that an upgrade
needs when files change packages. Build it with `stet release -o out/splitpkg`.

## Try it

    mkdir -p tmp
    out/splitpkg greet 1.0 --listing example/listing-1.0 --policy example/policy \
      --first-release --out tmp/greet-1.0
    out/splitpkg greet 2.0 --listing example/listing-2.0 --policy example/policy \
      --exceptions example/exceptions --previous tmp/greet-1.0 --out tmp/greet-2.0
    cat tmp/greet-2.0/greet-dev.description

The last command prints:

    Package: greet-dev
    Version: 2.0
    Program: greet
    Summary: Development files for greet
    Installed-Size: 5113
    Requires: greet = 2.0
      for the link /usr/lib/libgreet.so
    Takes-Over: greet < 2.0
      /usr/bin/greet-config

Give `--previous` once for each release that users may upgrade from. `--out` has to be new or empty.

| Exit code | Meaning |
|-|-|
| 0 | The release was written. |
| 1 | The build stopped: rules disagree, no rule places a file, a link is broken, or names clash. |
| 2 | An argument or an input can't be used. |
| 3 | The release couldn't be saved. |

## The listing

Each line has a kind (`f`, `d` or `l`), an octal mode, a size, a path and a link's target, separated
by tabs. For a build that's installed in the folder `stage`, GNU find prints it:

    find stage -printf '%y\t%m\t%s\t/%P\t%l\n' > listing

## The policy and the exceptions

Both files have the same statements, one on each line. `#` begins a comment, and `{name}` stands for
the program's name. See [example/policy](example/policy).

| Statement | Meaning |
|-|-|
| `runtime`, `development` or `documentation PATTERN...` | Put matching files in that package. |
| `language PATTERN...` | Put them in the package for the language that `{lang}` matches. |
| `language:de PATTERN...` | Put them in that language's package. |
| `discard PATTERN...` | Put them on the discard list. |
| `system PATTERN...` | The base system owns these directories. |
| `external PACKAGE PATTERN...` | Another program's package has these paths, so a link to one requires it. With `-` as the package, the link may dangle. |
| `fold KIND BYTES` | Fold a package that's smaller than this into the runtime package. The default, 0, folds nothing. |
| `require-runtime KIND yes` or `no` | Require the runtime package, even if no link or directory calls for it. The default is `no`. |
| `name KIND NAME` | The defaults are `{name}`, `{name}-dev`, `{name}-doc` and `{name}-lang-{lang}`. |
| `describe KIND TEXT` | The package's summary. |
| `formerly PROGRAM` | Accept a previous release that has this other name. |

A KIND is `runtime`, `development`, `documentation` or `language`. An exception's setting for a kind
replaces the policy's.

In a pattern, `*` and `?` match within one name, and `**` matches any number of names, even none.
`{lang}` matches a locale, such as `de`, `pt_BR` or `sr@latin`. A backslash makes the next character
literal, which a space, `[` and `{` need.

**The most specific rule wins,** whatever their order. An exception beats the policy. Then a whole
path beats a pattern, and then the pattern with more literal characters wins. Slashes don't count,
and `{lang}` counts as one. If the most specific rules disagree, the build stops.

**A directory follows its contents.** It belongs to the one package that uses it, or to the runtime
package if several do, and then they require that package. Rules only place a directory that has
nothing kept inside it, so write `/some/directory/**` to move its files.

**A link requires** the owner of its target, and of each link and directory on the way. A link that
loops stops the build. So does one to a discarded or missing file, unless an `external` rule covers
it.

## The results

| File | Contents |
|-|-|
| `NAME.manifest` | The package's entries, sorted by path, in the listing's format. |
| `NAME.description` | Its name, version, summary and size, and the declarations below. |
| `discarded` | Each discarded path, and the rule that discarded it. |
| `system-directories` | The build's directories that the base system owns. |
| `index` | `program NAME`, `version VERSION` and a `package NAME` line for each package. |

`--previous` reads only the index and the manifests, so you can write those for a release that was
split some other way.

| Declaration | Meaning |
|-|-|
| `Requires: P = V`, or `Requires: P` | P has to be installed too. The next line gives one reason. |
| `Provides: P = V` | P was folded into this package. |
| `Takes-Over: P < V` | The paths below used to be P's. This package may replace them, and an older P has to be upgraded or removed. |
| `Obsoletes: P < V` | P is gone. An upgrade removes it, and installs this package. |

## What's proved, and what's tested

These are proved of every release that's worked out, before it's turned into text:

- Every file is in exactly one package or on the discard list. It's where the most specific of its
  matching rules put it, unless that package was folded, and equally specific rules that disagree
  never settle a file. Matching a pattern and counting its characters are only tested.
- A package that has a link requires the owner of everything that was found on the link's way, and
  the package that an `external` rule names for its target. Finding that way is only tested.
- The directory that holds a package's entry belongs to that package, to one that it requires, or to
  the base system.
- There's a takeover for a packaged path just when a package with another name held it in the
  manifests that were read.
- A package is folded just when it's under its limit and isn't the runtime package. Its entries go
  to the runtime package, and no others move.

Everything else is only tested: reading the inputs, writing the results, `Provides` and `Obsoletes`,
which package gets a directory, that nothing needless is required, and that a sound build isn't
stopped. Generated builds are compared with a plain model, and random ones are installed on a real
disk to try their links. Simulated crashes, disk failures and simultaneous runs test that a release
is saved whole or not at all. A build of 450,000 files takes about 4 seconds and 300 MB.
