// Finds where, in a list of authorizations, those that cover a given block come.

import ./index { Index }
import ./prefix { Prefix }
import ./routes { Authorization }
import ./sets { set_of }

pub type Positions { pub readonly roas: [Authorization], blocks: Index, spans: Map<Prefix, Span> }
  claim are_spans(@spans, @roas)
  claim every block: Prefix { @blocks.has(block) == @spans.has(block) }

// The positions of the first and the last authorization that have some prefix.
type Span { first: Int, last: Int }

spec fn are_spans(spans: Map<Prefix, Span>, roas: [Authorization]) -> Bool {
  (every block, span in spans {
    0 <= span.first <= span.last < roas.size
      and roas[span.first].prefix == block
      and roas[span.last].prefix == block
  })
    and every at in 0..roas.size {
      spans.get(roas[at].prefix) is some(span) and span.first <= at <= span.last
    }
}

pub fn Positions.new(roas: [Authorization]) -> Positions {
  claim result.roas == roas

  var spans = Map<Prefix, Span>()
  for at, roa in roas {
    invariant are_spans(spans, roas[..at])

    edit span = spans.get_or_insert(roa.prefix, Span { first: at, last: at })
    span.last = at
  }

  Positions { roas, blocks: Index.new(set_of(spans.keys())), spans }
}

// The authorizations that cover a block: their prefixes, and the positions of the first and the
// last. If there are none, `first` is the size of the list and `last` is -1.
pub data Covers { blocks: List<Prefix>, first: Int, last: Int }

pub fn Positions.covers_of(self, wanted: Prefix) -> Covers {
  claim 0 <= result.first <= @roas.size and -1 <= result.last < @roas.size
  claim result.first == @roas.size or @roas[result.first].prefix.covers(wanted)
  claim result.last == -1 or @roas[result.last].prefix.covers(wanted)
  claim every at in 0..@roas.size {
    if @roas[at].prefix.covers(wanted) {
      result.blocks.has(@roas[at].prefix) and result.first <= at <= result.last
    }
  }

  blocks = @blocks.covering(wanted)
  var first = @roas.size, last = -1
  for done, block in blocks {
    invariant 0 <= first <= @roas.size and -1 <= last < @roas.size
    invariant first == @roas.size or @roas[first].prefix.covers(wanted)
    invariant last == -1 or @roas[last].prefix.covers(wanted)
    invariant every at in 0..@roas.size {
      if blocks[..done].has(@roas[at].prefix) { first <= at <= last }
    }

    span = @spans[block]
    first = min(first, span.first)
    last = max(last, span.last)
  }

  Covers { blocks, first, last }
}
