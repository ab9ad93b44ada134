// Compares the printed report for a generated history with a plain model's answer, first from the
// index alone and then with readings.
import big { Nat }
import ./fixtures { fixed_index, printed_pulls, pulled_for, report_on, section_of }
import ./histories { Event, Name, Parcel, Sixths, fraction_cell, people, root_row, signers }
import ./index { read_index }
import ./names { read_aliases }
import ./readings { read_readings }
import ./report { render }
import ./search

// Who sold, bought or mortgaged P1 in this event.
fn Event.dealers(self) -> List<Name> {
  match self {
    :deed(:this, grantor, _, cosigner, grantee, partner) => [
      grantor,
      cosigner else grantor,
      grantee,
      partner else grantee,
    ]
    :mortgage(:this, borrower, coborrower) => [borrower, coborrower else borrower]
    else => []
  }
}

fn sixth(number: Nat) -> Nat {
  division = number.div_rem(Nat.from_u64(6)) else panic("six isn't zero")
  expect division.remainder.is_zero()
  division.quotient
}

// The parcel starts out cut so finely that every division comes out even.
type Model {
  whole: Nat,
  held: List<Nat>,
  breaks: Int = 0,
  receipts: List<(Size, Nat)>,  // Each grantee of each deed, and what they got.
}

fn Model.record_deed(edit self, grantors: [(Name, Sixths?)], grantee: Name, partner: Name) {
  var conveyed = Nat.zero()
  for (grantor, share) in grantors {
    held = @held[grantor.person]
    amount = if share is some(sixths) { sixth(@whole).mul(Nat.from_u64(sixths)) } else { held }
    if not held.is_zero() and held.checked_sub(amount) is some(kept) {
      @held[grantor.person] = kept
      conveyed = conveyed.add(amount)
    } else {
      @breaks += 1
    }
  }

  half = sixth(conveyed).mul(Nat.from_u64(3))
  for name in [grantee, partner] { @held[name.person] = @held[name.person].add(half) }
  if grantee.person == partner.person {
    @receipts.push((grantee.person, conveyed))
  } else {
    for name in [grantee, partner] { @receipts.push((name.person, half)) }
  }
}

fn Model.is_share(self, printed: Str, units: Nat) -> Bool {
  (top, bottom) = (if printed == "nothing" { "0" } else { printed }).cut('/')
  numerator = Nat.parse_decimal(top) else return false
  denominator = Nat.parse_decimal(bottom else "1") else return false
  @whole.mul(numerator) == units.mul(denominator)
}

// What the readings add to a history. Documents are known by their positions in it.
data Notes {
  already_read: Set<Int> = Set(),
  codes: Map<Int, Text> = Map(),  // For those that are shown as read.
  released: Set<Int> = Set(),
  indexed_dealers: List<Name> = [],
}

// `events` are what really happened, whether the index or a reading says so.
fn compare_with_model(report: Str, events: [Event], notes: Notes = Notes {}) {
  whole = Nat.from_u64(6).pow(events.size + 2)
  var model = Model { whole, held: [whole, Nat.zero(), Nat.zero()], receipts: [(0, whole)] }
  var open = List<Text>(), open_headings = List<Text>(), broken = List<Text>()
  var doubts = List<(Text, Text)>(), judgments = List<(Text, Text)>()
  dealers = events.flat_map(event => event.dealers()) + [Name.ann, :bob] + notes.indexed_dealers
  for at, event in events {
    match event {
      :deed(parcel, grantor, share, cosigner, grantee, partner) => {
        grantors = signers(grantor, share, cosigner)
        earlier_breaks = model.breaks
        if parcel == :this { model.record_deed(grantors, grantee, partner else grantee) }
        if model.breaks > earlier_breaks { broken.push("{at}") }
      }
      :mortgage(parcel, borrower, coborrower) => {
        if parcel != :this { continue }

        var is_released = notes.released.has(at)
        for position, other in events {
          :release(release) = other else continue
          if release.parcel == :other or not release.targets(events.size).has(at) { continue }
          if release.is_whole() { is_released = true }
          if notes.already_read.has(position) { continue }
          if not release.is_whole() {
            doubts.push(("{position}", "release of {at}, but it may be only of a share"))
          } else if release.leaves_out(borrower) or release.leaves_out(coborrower else borrower) {
            doubts.push(("{position}", "release of {at}, but it doesn't name every borrower"))
          }
        }

        if is_released { continue }
        open.push("{at}")
        code = notes.codes.get(at).map(indexed => "{indexed} (as read)") else "MTG"
        open_headings.push("  {at}  2000-01-01  {code}")
      }
      :release(_) => {}
      :judgment(debtor) => {
        if dealers.any(name => name.person == debtor.person) and not notes.already_read.has(at) {
          judgments.push(("J{at}", "lists no parcel, but names {people[debtor.person]}"))
        }
      }
    }
  }

  expect report.count("BREAK: ") == model.breaks
  expect report.contains("CHAIN OF OWNERS ({broken.size.with_commas()} break")
  printed_open = section_of(report, "APPARENTLY OPEN MORTGAGES").filter(line => line.contains("-"))
  expect printed_open.join("\n") == open_headings.join("\n")
  expect pulled_for(report, "break in the chain") == broken
  expect pulled_for(report, "apparently open mortgage") == open
  expect printed_pulls(report).filter(each => each.1.contains(", but it ")).sorted()
    == doubts.sorted()
  expect printed_pulls(report).filter(each => each.0.starts_with("J")) == judgments

  receipts = report.lines().filter_map(line => line.strip_prefix("    to   "))
  expect receipts.size == model.receipts.size
  for at, (person, units) in model.receipts {
    (name, shares) = receipts[at].cut_text(": ")
    expect name.cut(' ').0 == people[person] and model.is_share((shares else "").cut(',').0, units)
  }

  owners = section_of(report, "APPARENT OWNERS")
  expect owners.size == model.held.count(held => not held.is_zero())
  for line in owners {
    [share, name] = line.words().list() else panic("an owner's line has a share and a name")
    expect model.is_share(
      share,
      model.held[people.find(name) else panic("a stranger owns a share")],
    )
  }
}

test "the report agrees with a plain model" (events: List<Event>, is_reversed: Bool) {
  var rows: List<Text> = [root_row]
  for at, event in events { rows.append(event.rows(at, events.size)) }
  if is_reversed { rows.reverse() }
  compare_with_model(report_on(rows.map(row => row[..]), "ANNIE = ANN"), events)
}

type Code = deed | mtg | rel | judg

// An entry that says something other than what the document does.
data Misindexed { code: Code, parcel: Parcel, party: Name, reference: u8, share: Sixths? }

// A document that's `corrected` is read in full, and may be missing from the index. If it's a deed,
// it may also be a foreclosure.
type Treatment = unread | ok | void | corrected(Misindexed?, is_foreclosure: Bool)

// What stands in a history for a document that isn't a deed, a mortgage or an indexed release.
const no_effect: Event = :mortgage(:other, :ann, none)

fn Event.after(self, treatment: Treatment) -> Event {
  match (treatment, self) {
    (:unread | :ok, _) => self
    (:corrected(_, _), :deed(_, grantor, share, cosigner, grantee, partner)) =>
      :deed(:this, grantor, share, cosigner, grantee, partner)
    (:corrected(_, _), :mortgage(_, borrower, coborrower)) => :mortgage(:this, borrower, coborrower)
    (:corrected(_, _), :judgment(debtor)) => :mortgage(:this, debtor, none)
    (:corrected(_, _), :release(_)) | (:void, _) => no_effect
  }
}

fn written(parties: [(Name, Sixths?)]) -> Text {
  parties.map(((name, share)) => name.name + (share.map(sixths => "={sixths}/6") else "")).join(";")
}

// The fields that follow the number, in a deed's or a mortgage's reading.
fn Event.reading(self) -> Text? {
  match self {
    :deed(:this, grantor, share, cosigner, grantee, partner) => {
      grantors = written(signers(grantor, share, cosigner))
      "deed|20000101|{grantors}|{grantee.name};{(partner else grantee).name}"
    }
    :mortgage(:this, borrower, coborrower) =>
      "mortgage|20000101|{borrower.name};{(coborrower else borrower).name}|BANK"
    else => none
  }
}

test "with readings, the report agrees with a plain model" (
  history: List<(Event, Treatment)>,
  is_reversed: Bool,
) {
  events = history.map(((event, treatment)) => event.after(treatment))
  mortgages =
    List.filled_by(events.size, at => at).filter(at => events[at] is :mortgage(:this, _, _))
  var rows: List<Text> = [root_row], lines = List<Text>(), notes = Notes {}
  var shown = List<Text>(), missing = List<Text>()
  for at, (event, treatment) in history {
    :corrected(entry, is_foreclosure) = treatment else {
      rows.append(event.rows(at, events.size))
      notes.indexed_dealers.append(event.dealers())
      if treatment is :unread { continue }
      word = if treatment is :ok { "ok" } else { "void" }
      lines.push("{event.number(at)}|{word}")
      shown.push("  {event.number(at)}  {word}")
      notes.already_read.add(at)
      continue
    }

    var readings = List<Text>(), released = List<Int>()
    if events[at].reading() is some(reading) { readings.push(reading) }
    if event is :release(release) { released = release.targets(events.size) }
    if event is :deed(_, _, _, _, _, _) and is_foreclosure {
      released = copy mortgages.first_items(1)
    }

    released.retain(target => mortgages.has(target))
    if not released.is_empty() {
      readings.push("release|20000101|{released.map(target => "{target}").join(";")}")
    }

    if readings.is_empty() { continue }
    for reading in readings { lines.push("{at}|{reading}") }
    shown.push("  {at}  {readings.map(reading => reading.cut('|').0).join(", ")}")
    notes.already_read.add(at)
    notes.released.extend(released)
    notes.codes[at] = entry?.code.name.upper_ascii() else "NONE"

    Misindexed { code, parcel, party, reference, share } = entry else continue
    rows.push("{at}|1|20200101|{code.name}|{parcel.cell}|Z{at}|{party.name}|{fraction_cell(share)}")
    rows.push("{at}|2||||{Int(reference) % events.size}")
    missing.push("Z{at}")
    if parcel == :this and code is :deed | :mtg { notes.indexed_dealers.push(party) }
  }

  if is_reversed { lines.reverse() }
  var index = read_index(fixed_index(rows.map(row => row[..])))
  readings = read_readings("parcel|P1\n{lines.join("\n")}\n", "P1")
  report =
    render(try search.examine_as_read(edit index, readings, "P1", read_aliases("ANNIE = ANN")))
  compare_with_model(report, events, notes)

  in_order = shown.filter(line => not line.contains("J")) + shown.filter(line => line.contains("J"))
  expect section_of(report, "DOCUMENTS ALREADY READ").join("\n")
    == if shown.is_empty() { "  none" } else { in_order.join("\n") }
  pulls = printed_pulls(report)
  expect pulls.map(each => each.0).filter(number => number.starts_with("Z")) == missing
  for (number, reason) in pulls {
    if readings.any(reading => reading.number == number) {
      expect reason is "break in the chain" | "apparently open mortgage"
    }
  }
}
