// The chain and the newest release, as maintainers and mirrors keep them to pass on.
import ./bundles { Bundle, SignedRelease }
import ./chains { Chain }
import ./rosters { Lineup }

pub type Archive { pub readonly chain: Chain, pub readonly release: Frozen<SignedRelease>? = none }

pub fn Archive.new(take founders: Lineup) -> Archive { Archive { chain: Chain(founders) } }

pub fn Archive.bundle(self, after: Size) -> Bundle {
  Bundle { handovers: @chain.after(after), release: @release }
}

// Keeps whatever is both new and valid, and returns whether there was any.
pub fn Archive.absorb(edit self, bundle: Bundle) -> ignorable Bool {
  claim @chain.continues(old @chain)
  claim every step in @chain.steps { (old @chain).steps.has(step) or bundle.handovers.has(step) }
  claim if bundle.release is none { result == (@chain.steps.size > old @chain.steps.size) }

  var has_news = false
  for handover in bundle.handovers {
    // Bundles overlap and arrive out of order. A step that's too early is fetched again later.
    @chain.extend(handover) catch _ { continue }
    has_news = true
  }

  if bundle.release is some(signed) and @is_improved_by(signed.value) {
    @release = signed
    has_news = true
  }

  has_news
}

// Unlike a client, an archive takes a past roster's release, since its successors have to renew it.
fn Archive.is_improved_by(self, signed: SignedRelease) -> Bool {
  if @release is some(held) and rank(held.value) >= rank(signed) { return false }
  if not @chain.has_roster(signed.roster_number) { return false }
  signed.backing(@chain.steps[signed.roster_number - 1].roster).is_enough()
}

fn rank(signed: SignedRelease) -> (Int, Int, Int) {
  (signed.release.version, signed.roster_number, signed.date)
}
