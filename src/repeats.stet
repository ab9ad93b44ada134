// Finds the deeds in a chain that may be an earlier one recorded again.
import ./chain { Link }
import ./index { Document }
import ./names { Aliases }
import ./parties { Party, approved_names, has_any_name, is_among }
import ./pulls { Pull }

// A deed's parties, under their approved names.
data Sides { grantors: Set<Text>, grantees: Set<Text> }

spec fn Sides.are_of(self, deed: Document, aliases: Aliases) -> Bool {
  every name: Text {
    @grantors.has(name) == is_among(name, deed.grantors, aliases)
      and @grantees.has(name) == is_among(name, deed.grantees, aliases)
  }
}

spec fn have_someone_in_common(one: [Party], other: [Party], aliases: Aliases) -> Bool {
  any party in one { is_among(aliases.approved(party.name), other, aliases) }
}

spec fn may_repeat(deed: Document, earlier: Document, aliases: Aliases) -> Bool {
  deed.references.has(earlier.number)
    and have_someone_in_common(deed.grantors, earlier.grantors, aliases)
    and have_someone_in_common(deed.grantees, earlier.grantees, aliases)
}

pub spec fn covers_repeats(pulls: [Pull], links: [Link], aliases: Aliases) -> Bool {
  every at, link in links {
    every earlier in links[..at] {
      if may_repeat(link.deed, earlier.deed, aliases) {
        pulls.has(Pull { number: link.deed.number, reason: :may_repeat(earlier.deed.number) })
      }
    }
  }
}

pub spec fn has_no_number_twice(links: [Link]) -> Bool {
  every j in 0..links.size {
    every i in 0..j { links[i].deed.number != links[j].deed.number }
  }
}

// The index can't tell a deed that was corrected and recorded again from a second sale.
pub fn pulls_for(links: [Link], aliases: Aliases) -> List<Pull> {
  proved require has_no_number_twice(links)
  claim covers_repeats(result, links, aliases)

  var earlier = Map<Str, Sides>(), pulls = List<Pull>()
  for at, link in links {
    invariant covers_repeats(pulls, links[..at], aliases)
    invariant every done in links[..at] {
      earlier.get(done.deed.number) is some(sides) and sides.are_of(done.deed, aliases)
    }

    deed = link.deed
    repeated = deed.references.filter(number => {
      earlier.get(number) is some(sides)
        and has_any_name(sides.grantors, deed.grantors, aliases)
        and has_any_name(sides.grantees, deed.grantees, aliases)
    })

    prove every done in links[..at] {
      if may_repeat(deed, done.deed, aliases) { repeated.has(done.deed.number) }
    }

    pulls.append(repeated.map(number => Pull { number: deed.number, reason: :may_repeat(number) }))
    earlier[deed.number] = Sides {
      grantors: approved_names(deed.grantors, aliases),
      grantees: approved_names(deed.grantees, aliases),
    }
  }

  pulls
}
