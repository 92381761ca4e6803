// Writes the purchase list as CSV.
import ./sweep { Requirement }

pub table Contents | header: Str {
  purchases        | "part,needed,stock,buy\n"
  every_need       | "part,needed,stock,buy,make\n"
}

pub type Listing { pub readonly text: List<u8>, contents: Contents }

pub fn Listing.new(contents: Contents) -> Listing {
  Listing { text: copy contents.header.bytes, contents }
}

pub inline fn Listing.add(edit self, requirement: Requirement) {
  (buy, make) = if requirement.is_assembly {
    (0, requirement.ordered)
  } else {
    (requirement.ordered, 0)
  }

  if @contents is :purchases and buy == 0 { return }

  @add_field(requirement.part, ',')
  @add_field(requirement.needed, ',')
  @add_field(requirement.stock, ',')
  match @contents {
    :purchases => @add_field(buy, '\n')
    :every_need => {
      @add_field(buy, ',')
      @add_field(make, '\n')
    }
  }
}

// Forgets the text so far, once it has been written out.
pub fn Listing.clear(edit self) { @text.clear() }

inline fn Listing.add_field(edit self, number: Int, ending: u8) {
  @text.extend_number(number, 10)
  @text.push(ending)
}
