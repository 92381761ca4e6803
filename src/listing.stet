// Writes the purchase list as CSV.
import ./sweep { Requirement }

const purchases_header = "part,needed,stock,buy\n"

pub type Listing { pub readonly text: List<u8> }

pub fn Listing.new() -> Listing { Listing { text: copy purchases_header.bytes } }

pub inline fn Listing.add(edit self, requirement: Requirement) {
  if requirement.is_assembly or requirement.ordered == 0 { return }
  @add_field(requirement.part, ',')
  @add_field(requirement.needed, ',')
  @add_field(requirement.stock, ',')
  @add_field(requirement.ordered, '\n')
}

// Forgets the text so far, once it has been written out.
pub fn Listing.clear(edit self) { @text.clear() }

inline fn Listing.add_field(edit self, number: Int, ending: u8) {
  @text.extend_number(number, 10)
  @text.push(ending)
}
