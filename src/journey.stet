// How far a bag's identity can be trusted.
import ./section { Outcome }

// Why a bag may not be the one that came onto the line under its number.
pub type Doubt =
  | merged     // it has shared a shadow with another bag
  | split      // its shadow came apart
  | crowded    // its shadow may hide another bag, or it may be hidden in another's
  | untracked  // it wasn't followed from the first sensor, a feed or a scanner
  | strayed    // it was paired with a shadow that wasn't where it was due
  | disturbed  // a missed transfer was aimed at its shadow

// What a section shows about one bag. It `is_scanned` if it's seen at a sensor that has a scanner.
pub data Evidence {
  outcome: Outcome,
  is_scanned: Bool,
  is_crowded: Bool = false,
  has_strayed: Bool = false,
  is_disturbed: Bool = false,
}

table doubt_from(outcome: Outcome, is_scanned: Bool) -> Doubt? {
  :merged                       | _     => :merged
  :split                        | _     => :split
  :appeared or :already_on_belt | false => :untracked
  :appeared or :already_on_belt | true  => none
  :matched or :slipped or :vanished or :still_on_belt or :diverted or :joined | _ => none
}

pub spec fn doubt_after(doubt: Doubt?, evidence: Evidence) -> Doubt? {
  if doubt is not none and not evidence.is_scanned { return doubt }
  if doubt_from(evidence.outcome, evidence.is_scanned) is some(own) { return own }
  if evidence.is_crowded { return :crowded }
  if evidence.has_strayed { return :strayed }
  if evidence.is_disturbed { :disturbed } else { none }
}

// `recent_doubt` is the first that a bag's journey has raised since its last scanner. Only
// `add_step` can change it.
pub type Identity { pub readonly recent_doubt: Doubt?, pub readonly has_merged: Bool }

pub fn Identity.new() -> Identity { Identity { recent_doubt: none, has_merged: false } }

// The doubt to show. Not even a scanner makes a bag certain after a merge.
pub inline fn Identity.doubt(self) -> Doubt? {
  if @recent_doubt is none and @has_merged { :merged } else { @recent_doubt }
}

pub inline fn Identity.add_step(edit self, evidence: Evidence) {
  // A bag that has been in a merge is never shown as certain again.
  claim if evidence.outcome is :merged or old @has_merged { @has_merged and @doubt() is not none }

  // Only a scanner drops any other doubt.
  claim if old @recent_doubt is not none and not evidence.is_scanned {
    @recent_doubt == old @recent_doubt
  }

  Evidence { outcome, is_scanned, is_crowded, has_strayed, is_disturbed } = evidence
  if outcome is :merged { @has_merged = true }
  if @recent_doubt is none or is_scanned { @recent_doubt = doubt_from(outcome, is_scanned) }
  if is_crowded and @recent_doubt is none { @recent_doubt = :crowded }
  if has_strayed and @recent_doubt is none { @recent_doubt = :strayed }
  if is_disturbed and @recent_doubt is none { @recent_doubt = :disturbed }
}
