// Words the findings for the examiner.
import unicode
import ./chain { Chain, Grant, Link, Receipt }
import ./deeds { Person }
import ./fraction { Fraction }
import ./index { Citation, sortable_number }
import ./mortgages { Pairing }
import ./ownership { Holding }
import ./parties { Party }
import ./pulls { Pull, Reason }
import ./readings { Reading }
import ./search { Findings, Period }

fn heading(document: Citation) -> Text {
  mark = if document.is_as_read { " (as read)" } else { "" }
  "{document.number}  {document.recorded}  {document.code}{mark}"
}

fn indented(lines: [Text]) -> List<Text> { lines.map(line => "  {line}") }

fn owner_name(holding: Holding) -> Text {
  match holding.owner {
    :named(name) => name
    :unknown => "(unknown owner)"
  }
}

// The largest share comes first, and equal ones are in order of name.
fn holding_lines(holdings: [Holding]) -> List<Text> {
  var ordered = holdings.sorted_by(owner_name)
  ordered.sort_with((a, b) => a.share.exceeds(b.share))
  rows: List<List<Text>> = ordered.map(holding => ["{holding.share}", owner_name(holding)])
  unicode.format_table(rows, [:right]).lines().map(line => "{line}")
}

fn person_name(person: Person) -> Text {
  if person.indexed_as.is_empty() { return person.name }
  "{person.name} (indexed as {person.indexed_as.join("; ")})"
}

fn grant_line(grant: Grant) -> Text {
  name = person_name(grant.grantor)
  match grant.verdict {
    :conveys(share) => "from {name}: {share}{balance(grant.now_holds, obvious: Fraction.zero())}"
    :holds_nothing => "BREAK: {name} holds no share"
    :holds_less(held, stated) => "BREAK: {name} conveys {stated} but holds only {held}"
  }
}

fn receipt_line(receipt: Receipt) -> Text {
  share = if receipt.share.is_zero() { "nothing" } else { "{receipt.share}" }
  "to   {person_name(receipt.grantee)}: {share}{balance(receipt.now_holds, obvious: receipt.share)}"
}

fn balance(now_holds: Fraction, obvious: Fraction) -> Text {
  if now_holds == obvious { "" } else { ", now holds {now_holds}" }
}

fn link_lines(link: Link) -> List<Text> {
  details: List<Text> = match link.effect {
    :followed(grants, receipts) => grants.map(grant_line) + receipts.map(receipt_line)
    :defective(defect) => ["BREAK: {defect.message}"]
  }

  titled(heading(link.deed.citation()), details)
}

fn titled(title: Str, details: [Text]) -> List<Text> {
  var lines: List<Text> = [title]
  lines.append(indented(details))
  lines
}

fn chain_lines(chain: Chain) -> List<Text> {
  first_owners = holding_lines(chain.first_owners)
  start: List<Text> = match chain.root {
    :given => titled("First owners, as given", first_owners)
    :presumed(deed) => titled("Presumed owners before {deed}", first_owners)
    :not_found => ["No deed shows who the first owners were"]
  }

  start + chain.links.flat_map(link_lines)
}

fn party_names(parties: [Party]) -> Text {
  if parties.is_empty() { "(not indexed)" } else { parties.map(party => party.name).join("; ") }
}

fn mortgage_lines(pairing: Pairing) -> List<Text> {
  mortgage = pairing.mortgage
  var details: List<Text> = [
    "borrower: {party_names(mortgage.grantors)}",
    "lender:   {party_names(mortgage.grantees)}",
  ]
  if pairing.release is some(release) { details.push("release:  {heading(release)}") }
  titled(heading(mortgage.citation()), details)
}

fn explain(reason: Reason) -> Text {
  match reason {
    :root_of_title => "the chain starts here, and its grantors' title is only presumed"
    :break_in_chain => "break in the chain"
    :portions_assumed => "grantees with no stated portion were given equal ones"
    :may_repeat(deed) => "may be {deed} recorded again"
    :open_mortgage => "apparently open mortgage"
    :release_without_reference => "release that references nothing, so it closes nothing"
    :release_of_something_else(number) =>
      "release of {number}, which isn't a mortgage indexed to this parcel"
    :release_not_applied(number, :recorded_too_early) =>
      "release of {number}, but recorded before it"
    :release_not_applied(number, :other_parcels_only) =>
      "release of {number}, but only for other parcels"
    :release_not_applied(number, :share_only) =>
      "release of {number}, but it may be only of a share"
    :release_not_by_lender(number) =>
      "release of {number}, but its grantors don't match the lenders"
    :release_omits_borrower(number) => "release of {number}, but it doesn't name every borrower"
    :type_not_followed => "not a deed, mortgage or release, so its effect is unknown"
    :parcel_not_listed => "refers to this parcel's documents, but doesn't list the parcel"
    :not_in_index(referrer) => "referenced by {referrer}, but not in the index"
    :indexed_elsewhere(referrer) => "referenced by {referrer}, but not indexed to this parcel"
    :names_a_party(name) => "lists no parcel, but names {name}"
  }
}

// Each document is listed once, with all of its reasons.
fn pull_lines(pulls: [Pull]) -> List<Text> {
  var reasons = Map<Text, List<Text>>()
  for pull in pulls.sorted_by(each => sortable_number(each.number)) {
    reasons.get_or_insert(pull.number, []).push(explain(pull.reason))
  }

  var lines = List<Text>()
  for number, explanations in reasons { lines.append(titled(number, explanations)) }
  lines
}

// Each document is listed once, with all of its readings.
fn reading_lines(readings: [Reading]) -> List<Text> {
  ordered =
    readings.sorted_by(each => (sortable_number(each.number), each.number[..], Int(each.finding)))
  ordered
    .chunks_by(each => each.number[..])
    .map(run => "{run[0].number}  {run.map(each => each.finding.name).join(", ")}")
}

fn period_line(period: Period) -> Text {
  "Search period from {period.since}. "
    + "Older documents left off the list to pull: {period.left_off}.\n"
}

fn section(title: Str, lines: [Text]) -> Text {
  if lines.is_empty() { return "\n{title}\n  none\n" }
  "\n{titled(title, lines).join("\n")}\n"
}

pub fn render(findings: Findings) -> Text {
  chain = findings.chain
  breaks = chain.links.count(link => link.is_break())
  open = findings.mortgages.filter(pairing => pairing.is_open())
  released = findings.mortgages.filter(pairing => not pairing.is_open())
  (sources, already_read) = if findings.readings is some(readings) {
    ("and the examiner's readings", section("DOCUMENTS ALREADY READ", reading_lines(readings)))
  } else {
    ("alone, for an examiner to verify", "")
  }

  "DRAFT TITLE REPORT FOR PARCEL {findings.parcel}\n"
    + "Made from the index {sources}.\n"
    + (findings.period.map(period => period_line(period)) else "")
    + section("CHAIN OF OWNERS ({breaks.with_noun("break", "breaks")})", chain_lines(chain))
    + section("APPARENT OWNERS", holding_lines(chain.owners))
    + section("APPARENTLY OPEN MORTGAGES", open.flat_map(mortgage_lines))
    + section("RELEASED MORTGAGES", released.flat_map(mortgage_lines))
    + section("DOCUMENTS TO PULL AND READ", pull_lines(findings.pulls))
    + already_read
}
