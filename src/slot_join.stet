// Joins what a field holds at the ends of a branch's arms into one slot.

part of slot

// What a field holds after a branch, given what it holds at the end of each arm.
pub fn Slot.joined(ends: [Slot], branch: Str) -> Slot {
  claim every end in ends { result.covers(end) }
  claim every citation: Citation {
    if result.cites(citation) {
      citation == :cause(:only_some_arms(branch)) or any end in ends { end.cites(citation) }
    }
  }

  claim result.is_settled() == every end in ends { end.is_settled() }
  claim every field: Text {
    result.is_gone_without(field) == every end in ends { end.is_gone_without(field) }
  }

  origins = joined_untested(ends) + joined_tested(ends)
  tested_supply = joined_supply(ends)
  splits = joined_splits(ends, origins, tested_supply, branch)
  Slot { origins, splits, tested_supply }
}

// The key by which a join finds repeats. Two origins have the same one if they differ only in the
// step or test that they name.
type Likeness = same_field(Text) | same_change(Text, Type) | same_type(Type) | removed | expected

fn Likeness.of(origin: Origin) -> Likeness {
  match origin {
    :input(field) | :tested(:input(field), _) => :same_field(field)
    :changed_input(field, write) => :same_change(field, write.type)
    :written(write) | :tested(:written(write), _) => :same_type(write.type)
    :removed(:expected_missing(_)) | :tested(:expected(_), _) => :expected
    :removed(_) => :removed
  }
}

fn joined_untested(ends: [Slot]) -> List<Origin> {
  claim every end in ends {
    every origin in end.origins {
      origin is :tested(_, _) or has_like(result, Likeness.of(origin))
    }
  }

  claim every kept in result {
    kept is not :tested(_, _) and any end in ends {
      any origin in end.origins { identical(origin, kept) }
    }
  }

  var origins = List<Origin>(), seen = Set<Likeness>()
  for end in ends {
    invariant every likeness: Likeness { seen.has(likeness) == has_like(origins, likeness) }

    for origin in end.origins {
      if origin is not :tested(_, _) and seen.put(Likeness.of(origin)) { origins.push(origin) }
    }
  }

  origins
}

spec fn has_like(origins: [Origin], likeness: Likeness) -> Bool {
  any origin in origins { Likeness.of(origin) == likeness }
}

fn joined_tested(ends: [Slot]) -> List<Origin> {
  claim every end in ends {
    every origin in end.origins {
      every kind: Text {
        if has_tested(origin, kind) {
          any kept in result { has_tested(kept, kind) }
        }
      }
    }
  }

  claim every kept in result {
    kept is :tested(source, _) and has_tested_source(ends, source)
  }

  var pool = Pool {}
  for at, end in ends {
    invariant every done in ends[..at] { pool.has_all(done.origins) }
    invariant every source: Source {
      if pool.by_source.has(source) { has_tested_source(ends, source) }
    }

    for origin in end.origins { pool.add(origin) }
  }

  pool.origins()
}

// The tested values of a branch's arms. Of origins that are alike, each kind stays with the first
// that has it.
type Pool { by_source: Map<Source, Kinds> = Map(), by_likeness: Map<Likeness, Kinds> = Map() }
  claim every likeness: Likeness {
    every kind: Text {
      if @by_likeness.get(likeness) is some(seen) and seen.has(kind) { is_pooled(@by_source, kind) }
    }
  }

spec fn is_pooled(by_source: Map<Source, Kinds>, kind: Text) -> Bool {
  any source: Source { by_source.get(source) is some(kinds) and kinds.has(kind) }
}

spec fn has_tested(origin: Origin, kind: Text) -> Bool {
  origin is :tested(_, kinds) and kinds.has(kind)
}

spec fn has_tested_source(ends: [Slot], source: Source) -> Bool {
  any end in ends {
    any origin in end.origins { origin is :tested(own, _) and own == source }
  }
}

fn Pool.add(edit self, origin: Origin) {
  claim every kind: Text {
    if is_pooled(old @by_source, kind) or has_tested(origin, kind) { is_pooled(@by_source, kind) }
  }

  claim every source: Source {
    if @by_source.has(source) {
      (old @by_source).has(source) or (origin is :tested(own, _) and own == source)
    }
  }

  :tested(source, kinds) = origin else return
  edit seen = @by_likeness.get_or_insert(Likeness.of(origin), Kinds())
  unseen = kinds.without(seen)
  if unseen.is_empty() { return }
  seen.add_all(unseen)
  @by_source.get_or_insert(source, Kinds()).add_all(unseen)
}

spec fn Pool.has_all(self, origins: [Origin]) -> Bool {
  every origin in origins {
    every kind: Text {
      if has_tested(origin, kind) { is_pooled(@by_source, kind) }
    }
  }
}

fn Pool.origins(self) -> List<Origin> {
  claim every kind: Text {
    if is_pooled(@by_source, kind) {
      any origin in result { has_tested(origin, kind) }
    }
  }

  claim every origin in result { origin is :tested(source, _) and @by_source.has(source) }

  @by_source.map((source, kinds) => Origin.tested(source, kinds))
}

fn joined_supply(ends: [Slot]) -> Supply {
  claim every field: Text {
    result.is_gone_without(field) == every end in ends { end.tested_supply.is_gone_without(field) }
  }

  var supply = Supply.nothing
  for end in ends { supply.add(end.tested_supply) }
  supply
}

spec fn is_split_by(ends: [Slot], field: Text, branch: Text) -> Bool {
  opaque
  any end in ends { end.splits.get(field) == branch }
}

fn joined_splits(ends: [Slot], origins: [Origin], tested: Supply, branch: Str) -> Map<Text, Text> {
  claim has_right_splits(origins, tested, result)
  claim every field, first in result { first == branch or is_split_by(ends, field, first) }

  supply = tested.with_untested(origins)
  prove if supply is :one_field(only) { supply.is_gone_without(only) }
  if supply != :other { return Map() }

  var splits = earlier_splits(ends)
  for at, origin in origins {
    invariant every done in origins[..at] {
      if done.input_field() is some(field) { splits.has(field) }
    }

    input_field = origin.input_field() else continue
    _ = splits.get_or_insert(input_field, branch)
  }

  splits
}

// The first split that any arm has for each field of the input.
fn earlier_splits(ends: [Slot]) -> Map<Text, Text> {
  claim every field, branch in result { is_split_by(ends, field, branch) }

  var splits = Map<Text, Text>()
  for end in ends {
    for field, branch in end.splits { _ = splits.get_or_insert(field, branch) }
  }

  splits
}
