// Numbered stacks of blocks, as linked lists in one array. Lists of their own would be made on one
// core and freed on another, which leaves a lot of memory unused on both.
import ./radix_heap { Block }

// A place is an index into `nodes`, whose first item is a stand-in for the end of a stack.
type Place = u32
type Node { block: Block = [], below: Place = 0 }

pub type Shelves { tops: List<Place>, nodes: List<Node> = [Node {}], free: Place = 0 }

pub fn Shelves.new(count: Size) -> Shelves { Shelves { tops: List.filled(count, 0) } }

pub fn Shelves.push(edit self, shelf: Int, take block: Block) {
  if @free == 0 {
    @free = Place(@nodes.size)
    @nodes.push(Node {})
  }

  place = @free
  @free = replace(edit @nodes[place], Node { block, below: @tops[shelf] }).below
  @tops[shelf] = place
}

pub fn Shelves.pop(edit self, shelf: Int) -> Block? {
  place = @tops[shelf]
  if place == 0 { return none }
  Node { block, below } = replace(edit @nodes[place], Node { below: @free })
  (@tops[shelf], @free) = (below, place)
  block
}
