// Keeps track of how far each share has been read, so that a core that has finished can take over
// half of what's left to a slower one.
import ./shares { Share }

// The share's owner has been promised its bytes up to `claimed`.
pub data Progress { share: Share, claimed: Size, is_divisible: Bool = true }

// Shares are known by their indexes here.
pub type Board { shares: List<Progress> }

pub locked port Schedule = Board { claim_bytes, furthest_behind, divide, keep_whole }

pub fn Board.new(shares: [Share]) -> Board {
  Board { shares: shares.map(share => Progress { share, claimed: share.start }) }
}

// Lets a share's owner read up to the offset `wanted`, or to the share's end, which this returns.
pub fn Board.claim_bytes(edit self, index: Size, wanted: Size) -> Size {
  claim result == @shares[index].share.end and @shares[index].claimed == min(wanted, result)
  claim every at, progress in old @shares { @shares[at].share == progress.share }

  edit progress = @shares[index]
  progress.claimed = min(wanted, progress.share.end)
  progress.share.end
}

// The share with the most bytes left, if it can be divided and has more than `least`.
pub fn Board.furthest_behind(self, least: Size) -> (Size, Progress)? {
  index = try @shares.find_max_by(Progress.spare_bytes)
  if @shares[index].spare_bytes() > least { (index, @shares[index]) } else { none }
}

fn Progress.spare_bytes(self) -> Int {
  if @is_divisible { @share.end - @claimed } else { 0 }
}

// Ends a share with the lines in `overlap`, and returns the index of a new one that starts with
// them. Returns none if it's too late, as the owner has got that far or another core has taken
// those lines.
pub fn Board.divide(edit self, index: Size, overlap: Share) -> Size? {
  // The two parts reach as far as the whole did, and have just those lines in common. The owner
  // keeps all that it was promised.
  claim if result is some(new) {
    whole = (old @shares)[index]
    new == old @shares.size
      and @shares.size == new + 1
      and @shares[index].share == Share { start: whole.share.start, end: overlap.end }
      and @shares[new].share == Share { start: overlap.start, end: whole.share.end }
      and whole.claimed < overlap.end < whole.share.end
      and every at, other in old @shares { at == index or @shares[at] == other }
  } else {
    @shares == old @shares
  }

  // No byte is left out.
  claim if result is some(new) {
    whole = (old @shares)[index].share
    every at in whole.start..whole.end {
      @shares[index].share.has(at) or @shares[new].share.has(at)
    }
  }

  Progress { share, claimed, .. } = @shares[index]
  if not claimed < overlap.end < share.end { return none }

  @shares[index].share.end = overlap.end
  @shares.push(Progress {
    share: Share { start: overlap.start, end: share.end },
    claimed: overlap.start,
  })

  @shares.size - 1
}

pub fn Board.keep_whole(edit self, index: Size) { @shares[index].is_divisible = false }
