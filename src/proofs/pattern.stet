// Lemmas for the claims about patterns.
part of pattern

// Once the names have run out, only `**` can be left.
proof fn fits_nothing(parts: [Part], names: [Str], part_at: Int) {
  require 0 <= part_at <= parts.size
  decreases parts.size - part_at
  claim can_fit(parts, names, part_at, names.size)
    == parts[part_at..].all(part => part is :any_depth)

  if part_at < parts.size { fits_nothing(parts, names, part_at + 1) }
}

// A `**` that fits from one name also fits from an earlier one.
proof fn takes_more(parts: [Part], names: [Str], part_at: Int, earlier: Int, later: Int) {
  require 0 <= part_at < parts.size,
    parts[part_at] is :any_depth,
    0 <= earlier <= later <= names.size
  decreases later - earlier
  claim if can_fit(parts, names, part_at, later) { can_fit(parts, names, part_at, earlier) }

  if earlier < later { takes_more(parts, names, part_at, earlier + 1, later) }
}

// Each part up to the next `**` takes one name.
proof fn takes_one_each(parts: [Part], names: [Str], from: Int, name_at: Int, to: Int) {
  require 0 <= from <= to <= parts.size,
    0 <= name_at,
    every at in from..to { parts[at] is not :any_depth }
  decreases to - from
  claim if can_fit(parts, names, from, name_at) {
    name_at + to - from <= names.size and can_fit(parts, names, to, name_at + to - from)
  }

  if from < to {
    takes_one_each(parts, names, from + 1, name_at + 1, to)
  } else {
    stays_within(parts, names, from, name_at)
  }
}

proof fn stays_within(parts: [Part], names: [Str], part_at: Int, name_at: Int) {
  require 0 <= part_at <= parts.size
  decreases parts.size - part_at
  claim if can_fit(parts, names, part_at, name_at) { name_at <= names.size }

  if part_at < parts.size { stays_within(parts, names, part_at + 1, name_at) }
}

// If the `**` before `from` took more names, the parts up to `to` would only end further on. So
// that fails if they've already used up the names, and gains nothing if another `**` is next.
proof fn retry_gains_nothing(
  parts: [Part],
  names: [Str],
  from: Int,
  name_at: Int,
  to: Int,
  reached: Int,
) {
  require 1 <= from <= to <= parts.size, parts[from - 1] is :any_depth
  require every at in from..to { parts[at] is not :any_depth }
  require 0 <= name_at, 0 <= reached < name_at + to - from
  decreases max(names.size - name_at, 0)
  claim if can_fit(parts, names, from - 1, name_at) {
    reached < names.size
      and if parts.get(to) is some(:any_depth) { can_fit(parts, names, to, reached) }
  }

  takes_one_each(parts, names, from, name_at, to)
  if parts.get(to) is some(:any_depth) and name_at + to - from <= names.size {
    takes_more(parts, names, to, reached, name_at + to - from)
  }

  if name_at < names.size {
    retry_gains_nothing(parts, names, from, name_at + 1, to, reached)
  }
}

proof fn literals_are_names(parts: [Part], names: [Str], depth: Int) {
  require can_fit(parts, names, 0, 0), 0 <= depth <= fixed_depth(parts)
  decreases depth
  claim depth <= names.size and can_fit(parts, names, depth, depth)
  claim spelling(parts[..depth]) == path_of(names[..depth])

  if depth > 0 { literals_are_names(parts, names, depth - 1) }
}

// A pattern only matches paths that are at or below its fixed start.
pub proof fn match_has_start(pattern: Pattern, names: [Str]) {
  require pattern.matches(names)
  claim 0 <= pattern.depth() <= names.size and pattern.start() == path_of(names[..pattern.depth()])

  literals_are_names(pattern.parts, names, pattern.depth())
}

proof fn literal_takes_a_name(parts: [Part], names: [Str], part_at: Int, name_at: Int, name: Text) {
  require 0 <= part_at <= parts.size, can_fit(parts, names, part_at, name_at)
  require parts[part_at..].has(:literal(name))
  decreases max(parts.size - part_at, 0) + max(names.size - name_at, 0)
  claim any other in names { other == name }

  if parts[part_at] is not :any_depth {
    if parts[part_at] != :literal(name) {
      literal_takes_a_name(parts, names, part_at + 1, name_at + 1, name)
    }
  } else if can_fit(parts, names, part_at + 1, name_at) {
    literal_takes_a_name(parts, names, part_at + 1, name_at, name)
  } else {
    literal_takes_a_name(parts, names, part_at, name_at + 1, name)
  }
}

// A pattern only matches paths that have each name that it spells out.
pub proof fn match_has_name(pattern: Pattern, names: [Str], name: Text) {
  require pattern.matches(names), pattern.spells(name)
  claim any other in names { other == name }

  literal_takes_a_name(pattern.parts, names, 0, 0, name)
}
