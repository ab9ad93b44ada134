// Searches the index for everything that bears on one parcel.
import ./chain { Chain }
import ./index { Index, in_recording_order }
import ./names { Aliases }

pub data Findings { parcel: Text, chain: Chain }

// Returns none if no document lists the parcel, since an empty report would look like a clean one.
pub fn examine(index: Index, parcel: Str, aliases: Aliases) -> Findings? {
  listed = in_recording_order(index.filter_map((_, document) => {
    if document.parcels.has(parcel) { some(document) } else { none }
  }))

  if listed.is_empty() { return none }

  Findings { parcel, chain: chain.build(listed.filter(each => each.kind == :deed), aliases) }
}
