// Numbered stacks of blocks, as linked lists in one array. Lists of their own would be made on one
// core and freed on another, which leaves a lot of memory unused on both.
import ./buckets { Block }

// A place is an index into `nodes`, whose first item is a stand-in for the end of a stack.
type Place = u32
type Node { block: Block = [], below: Place = 0 }

// The last three fields are for the claims. They have each stack's blocks from the bottom up, the
// places in each stack and then the free ones, and where each place is among those.
pub type Shelves {
  tops: List<Place>,
  nodes: List<Node> = [Node {}],
  free: Place = 0,
  pub readonly stacks: ProofOnly<List<List<Block>>>,
  chains: ProofOnly<List<List<Int>>>,
  seats: ProofOnly<List<Seat>> = proof_only([Seat { chain: 0, depth: 0 }]),
}
  claim @stacks.size == @tops.size and @chains.size == @tops.size + 1
  claim @seats.size == @nodes.size and @nodes.size > 0
  claim every chain, places in @chains { (@tops.get(chain) else @free) == (places.last() else 0) }
  claim every chain, places in @chains {
    every depth, place in places {
      0 < place < @nodes.size
        and @seats[place] == Seat { chain, depth }
        and @nodes[place].below == if depth == 0 { 0 } else { places[depth - 1] }
    }
  }

  claim every shelf, stack in @stacks {
    stack.size == @chains[shelf].size
      and every depth, block in stack { @nodes.get(@chains[shelf][depth])?.block == block }
  }

spec data Seat { chain: Int, depth: Int }

pub fn Shelves.new(count: Size) -> Shelves {
  claim result.stacks.size == count and every stack in result.stacks { stack.size == 0 }

  Shelves {
    tops: List.filled(count, 0),
    stacks: proof_only(range_list(0, count).map(_ => List<Block>())),
    chains: proof_only(range_list(0, count + 1).map(_ => List<Int>())),
  }
}

pub fn Shelves.push(edit self, shelf: Int, take block: Block) {
  claim 0 <= shelf < @stacks.size
    and @stacks == (old @stacks).with_item_at(shelf, (old @stacks)[shelf] + [old block])

  below = @tops[shelf]
  @stacks = proof_only(@stacks.with_item_at(shelf, @stacks[shelf] + [block]))
  var place = @free
  if place == 0 {
    place = Place(@nodes.size)
    @nodes.push(Node { block, below })
    @seats = proof_only(@seats + [Seat { chain: shelf, depth: @chains[shelf].size }])
  } else {
    @free = replace(edit @nodes[place], Node { block, below }).below
    @seats =
      proof_only(@seats.with_item_at(place, Seat { chain: shelf, depth: @chains[shelf].size }))
    @chains = proof_only(without_top(@chains, @tops.size))
  }

  @tops[shelf] = place
  @chains = proof_only(@chains.with_item_at(shelf, @chains[shelf] + [Int(place)]))
}

pub fn Shelves.pop(edit self, shelf: Int) -> Block? {
  claim 0 <= shelf < old @stacks.size and result == (old @stacks)[shelf].last()
  claim @stacks == if result is none { old @stacks } else { without_top(old @stacks, shelf) }

  place = @tops[shelf]
  if place == 0 { return none }
  Node { block, below } = replace(edit @nodes[place], Node { below: @free })
  (@tops[shelf], @free) = (below, place)
  spec free_chain = @tops.size
  @stacks = proof_only(without_top(@stacks, shelf))
  @seats = proof_only(
    @seats.with_item_at(place, Seat { chain: free_chain, depth: @chains[free_chain].size })
  )
  @chains = proof_only(
    without_top(@chains, shelf).with_item_at(free_chain, @chains[free_chain] + [Int(place)])
  )
  block
}

pub spec fn without_top<T: Exact>(stacks: [List<T>], index: Int) -> [List<T>] {
  stack = stacks.get(index) else return stacks
  stacks.with_item_at(index, stack[..max(stack.size - 1, 0)])
}
