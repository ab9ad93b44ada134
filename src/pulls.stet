// The list of documents that someone has to pull and read, because the index alone doesn't settle
// them. Those from the chain and the open mortgages are found here, and the rest in
// references.stet, releases.stet, name_search.stet and repeats.stet.
import ./chain { Chain, Link }
import ./mortgages { Obstacle, Pairing }
import ./readings { Reading, has_reading }

pub type Reason =
  | root_of_title
  | break_in_chain
  | portions_assumed
  | may_repeat(deed: Text)
  | open_mortgage
  | release_without_reference
  | release_of_something_else(reference: Text)
  | release_not_applied(mortgage: Text, obstacle: Obstacle)
  | release_not_by_lender(mortgage: Text)
  | release_omits_borrower(mortgage: Text)
  | type_not_followed
  | parcel_not_listed
  | not_in_index(referrer: Text)
  | indexed_elsewhere(referrer: Text)
  | names_a_party(name: Text)

pub data Pull { number: Text, reason: Reason }

pub spec fn covers_breaks(pulls: [Pull], chain: Chain) -> Bool {
  every link in chain.links {
    if link.is_break() {
      any pull in pulls {
        pull.number == link.deed.number and pull.reason == :break_in_chain
      }
    }
  }
}

fn assumes_portions(link: Link) -> Bool {
  link.effect is :followed(_, receipts)
    and receipts.count(each => each.grantee.fraction is none) > 1
}

fn for_chain(chain: Chain) -> List<Pull> {
  claim covers_breaks(result, chain)

  var root = List<Pull>()
  if chain.root is :presumed(number) { root.push(Pull { number, reason: :root_of_title }) }
  breaks = chain.links.filter(link => link.is_break())
  assumed = chain.links.filter(assumes_portions)
  root
    + breaks.map(link => Pull { number: link.deed.number, reason: :break_in_chain })
    + assumed.map(link => Pull { number: link.deed.number, reason: :portions_assumed })
}

pub spec fn covers_open_mortgages(pulls: [Pull], pairings: [Pairing]) -> Bool {
  every pairing in pairings {
    if pairing.release is none {
      any pull in pulls {
        pull.number == pairing.mortgage.number and pull.reason == :open_mortgage
      }
    }
  }
}

fn for_mortgages(pairings: [Pairing]) -> List<Pull> {
  claim covers_open_mortgages(result, pairings)

  open = pairings.filter(pairing => pairing.is_open())
  open.map(pairing => Pull { number: pairing.mortgage.number, reason: :open_mortgage })
}

// The whole list: what the chain and the mortgages need read, and then the other modules' doubts.
pub fn documents_to_pull(chain: Chain, pairings: [Pairing], doubts: [Pull]) -> List<Pull> {
  claim covers_breaks(result, chain) and covers_open_mortgages(result, pairings)
  claim every pull in doubts { result.has(pull) }

  for_chain(chain) + for_mortgages(pairings) + doubts
}

// A document that has been read only stays on the list as a break or an open mortgage. The search
// pulls documents whether or not they've been read, so this alone keeps a void one off the list.
pub fn still_to_read(pulls: [Pull], readings: [Reading]) -> List<Pull> {
  claim every pull: Pull {
    result.has(pull)
      == (pulls.has(pull)
        and (pull.reason is :break_in_chain | :open_mortgage
          or not has_reading(readings, pull.number)))
  }

  already_read = Set.of(readings.map(reading => reading.number))
  pulls.filter(
    pull => pull.reason is :break_in_chain | :open_mortgage or not already_read.has(pull.number)
  )
}
