// Lemmas that follow the index's lines into their documents, one at a time.
part of index

spec fn Document.extends(self, before: Document, line: Line) -> Bool {
  @number == before.number
    and @recorded == before.recorded
    and @code == before.code
    and @kind == before.kind
    and @is_as_indexed() == before.is_as_indexed()
    and (every text: Text {
      @parcels.has(text) == (before.parcels.has(text) or line.parcel == text)
    })
    and (every text: Text {
      @references.has(text) == (before.references.has(text) or line.reference == text)
    })
    and @grantors == before.grantors + listed(line.grantor)
    and @grantees == before.grantees + listed(line.grantee)
}

spec fn listed(party: Party?) -> [Party] {
  if party is some(found) { [found] } else { [] }
}

proof fn its_own_line(before: Document, after: Document, lines: [Line], line: Line) {
  require before.is_made_of(lines), line.document == before.number, after.extends(before, line)
  claim after.is_made_of(lines + [line])
}

proof fn its_first_line(document: Document, lines: [Line], line: Line) {
  require opens(line, document), every each in lines { each.document != document.number }
  require every entry: Entry {
    document.reflects(entry, if says(line, entry) { 1 } else { 0 })
  }

  claim document.is_made_of(lines + [line])
}

spec fn differ_only_at(before: Index, after: Index, number: Str) -> Bool {
  after.has(number)
    and every other: Text { other == number or after.get(other) == before.get(other) }
}

proof fn one_more_heading(before: Index, after: Index, lines: [Line], line: Line) {
  require is_assembled(before, lines), differ_only_at(before, after, line.document)
  require not before.has(line.document), opens(line, after[line.document])
  require every entry: Entry {
    after[line.document].reflects(entry, if says(line, entry) { 1 } else { 0 })
  }

  claim is_assembled(after, lines + [line])

  prove every number, document in after {
    document.number == number and document.is_made_of(lines + [line])
  } by {
    if number == line.document { its_first_line(document, lines, line) }
  }
}

proof fn one_more_continuation(before: Index, after: Index, lines: [Line], line: Line) {
  require is_assembled(before, lines), differ_only_at(before, after, line.document)
  require before.has(line.document), after[line.document].extends(before[line.document], line)
  claim is_assembled(after, lines + [line])

  prove every number, document in after {
    document.number == number and document.is_made_of(lines + [line])
  } by {
    if number == line.document { its_own_line(before[number], document, lines, line) }
  }
}

proof fn order_is_ignored(index: Index, lines: [Line], reordered: [Line]) {
  require is_assembled(index, lines), is_permutation(lines, reordered)
  claim is_assembled(index, reordered)
}
