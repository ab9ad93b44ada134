// Lemmas about what's left of the list to pull, once some of its documents are left off.
part of period

proof fn others_keep_their_order(listed: [Pull], left_off: Set<Text>, since: Date, index: Index) {
  require every number in left_off { is_old(number, since, index) }
  claim listed
      .filter(pull => not left_off.has(pull.number))
      .filter(pull => not is_old(pull.number, since, index))
    == listed.filter(pull => not is_old(pull.number, since, index))
}

proof fn counts_add_up(listed: [Pull], kept: [Pull], left_off: Set<Text>) {
  require kept == listed.filter(pull => not left_off.has(pull.number))
  require every number in left_off {
    any pull in listed { pull.number == number }
  }

  claim document_count(listed) == document_count(kept) + left_off.size

  sizes_add_up(
    Set.of(listed.map(pull => pull.number)),
    Set.of(kept.map(pull => pull.number)),
    left_off,
  )
}

proof fn sizes_add_up(all: Set<Text>, kept: Set<Text>, left_off: Set<Text>) {
  require every number: Text {
    all.has(number) == (kept.has(number) or left_off.has(number))
  }

  require every number in kept { not left_off.has(number) }
  claim all.size == kept.size + left_off.size

  pigeonhole(all.keys(), number => number, kept.keys() + left_off.keys())
  pigeonhole(kept.keys() + left_off.keys(), number => number, all.keys())
}
