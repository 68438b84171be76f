// Reads one process, and leaves its markers alone.
//
// smaps gives its mappings. A pass then scans the pages of each, and may take out the zeros. Any
// mapping that seemed to have untouched space gets a second pass, as untouched.stet explains.
import ./job_scan { Piece }
import ./kernel { Kernel, Targets }
import ./mappings { Mapping }
import ./scanner { Pass }
import ./zeros

pub data Reading {
  rank: Size,
  pieces: List<Piece>,  // A mapping that had two passes has a piece from each.
  zero_bytes: Int?,     // left out of the pieces, if zeros were looked for
  scans_began: MonotonicTime,
}

spec fn passes() -> [Pass] { make_pass.calls.filter_map(call => call.result) }

pub fn read_pages(targets: Targets, rank: Size, skips_zeros: Bool) -> Reading {
  claim before make_pass(_, asked, _, skipping) { asked == rank and skipping == skips_zeros }
  claim if succeeds {
    result.rank == rank and identical(result.pieces, passes().flat_map(pass => pass.pieces))
  }

  // No mapping is passed over.
  claim if succeeds {
    scanner.read_layout.calls.first()?.result is some(layout)
      and result.pieces.map(piece => piece.view.mapping).starts_with(layout)
  }

  layout = scanner.read_layout(targets, rank)
  scans_began = Clock.monotonic()
  first = make_pass(targets, rank, layout, skips_zeros)
  var pieces = take first.pieces
  if not first.to_read_again.is_empty() {
    // These may have been split or merged since, and may now show swap.
    again = scanner.read_layout(targets, rank)
      .filter(mapping => first.to_read_again.any(other => mapping.overlaps(other)))
    pieces += make_pass(targets, rank, again, skips_zeros).pieces
  }

  // The first pass has counted every mapping's zeros, and the second would count them again.
  Reading { rank, pieces, zero_bytes: first.zero_bytes, scans_began }
}

fn make_pass(targets: Targets, rank: Size, layout: [Mapping], skips_zeros: Bool) -> Pass {
  claim if succeeds { result.covers(rank, layout) }
  claim if succeeds {
    any scanner.scan_pages(_, asked, given) returned scanned {
      asked == rank
        and given == layout
        and if skips_zeros {
          last Kernel.page_size returned page_size and every at, mapping in layout {
            kept = result.pieces[at].scan
            zeros.keeps_data(scanned.pieces[at].scan, kept, rank, mapping, page_size)
              and zeros.has_no_zeros(kept, rank, mapping, page_size)
          }
        } else {
          identical(scanned, result)
        }
    }
  }

  claim before Kernel.find_held(_, _, _) { scanner.scan_pages(rank: rank) returned _ }

  var pass = scanner.scan_pages(targets, rank, layout)
  if skips_zeros { zeros.leave_out(targets, rank, edit pass) }
  pass
}
