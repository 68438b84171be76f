// Combines the scans of a job's mappings into one, which has each page once.
part proofs/job_scan

import ./mappings { Mapping }
import ./places { Numbering, Space }
import ./scan { BlockNumber, Mark, PageNumber, Scan, Slots, block_size, overlaid }

// A mapping of one of the job's processes.
pub data View { rank: Size, mapping: Mapping }

// The pages of one block that a view has, and that no earlier view does.
pub data Holding {
  view: Size,
  block: BlockNumber,   // in the view's space
  number: BlockNumber,  // in the job
  slots: Slots,
}

pub spec fn Holding.has(self, page: Int) -> Bool {
  page >= 0 and page / block_size == @number and @slots.has(page % block_size)
}

// What was found in one view.
pub data Piece { view: View, scan: Scan }

pub type JobScan {
  pub readonly numbering: Numbering,
  pub readonly scan: Scan = Scan(),  // by the job's numbers
  pub readonly views: List<View> = [],
  pub readonly holdings: List<Holding> = [],  // by view, and then by address
  pub readonly zero_bytes: Int? = none,       // left out, if zeros were looked for
  pub readonly pieces: ProofOnly<List<Piece>> = proof_only([]),
}
  claim @views == @pieces.map(piece => piece.view)
  // A page is there if any view has it.
  claim every space: Space {
    every position: PageNumber {
      mark_at(@numbering, @scan, space, position) == mark_in(@pieces, space, position)
    }
  }
  // Each number that's there is one view's page, and is held just once.
  claim every holding in @holdings { is_numbered(holding, @views, @numbering) }
  claim holds_each_once(@holdings, @scan)
  claim is_all_numbered(@scan, @numbering)

spec fn mark_at(numbering: Numbering, scan: Scan, space: Space, position: PageNumber) -> Mark {
  if numbering.number(space, position) is some(number) { scan.mark(number) } else { :absent }
}

// A process's mappings can overlap if they merge while smaps is read. The last to have it decides.
spec fn mark_in(pieces: [Piece], space: Space, position: PageNumber) -> Mark {
  piece = pieces.last() else return :absent
  earlier = mark_in(pieces[..pieces.size - 1], space, position)
  is_in_space = places.space_of(piece.view.rank, piece.view.mapping) == space
  if is_in_space { overlaid(earlier, piece.scan.mark(position)) } else { earlier }
}

pub spec fn is_numbered(holding: Holding, views: [View], numbering: Numbering) -> Bool {
  views.get(holding.view) is some(view)
    and numbering.block_number(places.space_of(view.rank, view.mapping), holding.block)
      == holding.number
}

pub spec fn holds_each_once(holdings: [Holding], scan: Scan) -> Bool {
  every page: PageNumber {
    holdings.count(holding => holding.has(page)) == Int(scan.mark(page) is not :absent)
  }
}

// Scans can be compared only if each starts from the numbering that the one before ended with.
pub fn JobScan.new(numbering: Numbering) -> JobScan {
  claim result.pieces.size == 0 and identical(result.numbering, numbering)

  JobScan { numbering }
}

// Adds what was read in one process.
pub fn JobScan.add(edit self, pieces: [Piece], zero_bytes: Int?) {
  claim identical(@pieces, old @pieces + pieces)
  claim @numbering.continues(old @numbering)

  if zero_bytes is some(bytes) { @zero_bytes = (@zero_bytes else 0) + bytes }
  for at, piece in pieces {
    invariant identical(@pieces, old @pieces + pieces[..at])

    @add_view(piece.view, piece.scan)
  }
}

fn JobScan.add_view(edit self, view: View, scan: Scan) {
  claim identical(@pieces, old @pieces + [Piece { view, scan }])
  claim @numbering.continues(old @numbering)

  space = places.space_of(view.rank, view.mapping)
  @views.push(view)
  for block, marks in scan.blocks {
    invariant @numbering.continues(old @numbering)
    invariant every holding in @holdings { is_numbered(holding, @views, @numbering) }
    invariant holds_each_once(@holdings, @scan)
    invariant is_all_numbered(@scan, @numbering)
    invariant every other: Space {
      every position: PageNumber {
        is_done = other == space and not _rest.has(position / block_size)
        later = if is_done { scan.mark(position) } else { Mark.absent }
        mark_at(@numbering, @scan, other, position)
          == overlaid(mark_in(old @pieces, other, position), later)
      }
    }

    spec earlier = @numbering
    spec before = @scan
    number = @numbering.add(space, block)
    slots = @scan.overlay(number, marks)
    proof one_more_block(earlier, @numbering, before, @scan, space, block, number, marks)
    if not slots.is_empty() {
      @holdings.push(Holding { view: @views.size - 1, block, number, slots })
    }
  }

  @pieces = proof_only(@pieces + [Piece { view, scan }])
}
