// How far a bag's identity can be trusted.
import ./section { Outcome }

// Why a bag may not be the one that came onto the line under its number.
pub type Doubt =
  | merged     // it has shared a shadow with another bag
  | split      // its shadow came apart
  | crowded    // its shadow may hide another bag, or it may be hidden in another's
  | untracked  // it wasn't followed from the first sensor, or from a feed
  | disturbed  // a missed transfer was aimed at its shadow

table doubt_from(outcome: Outcome) -> Doubt? {
  :merged                       => :merged
  :split                        => :split
  :appeared or :already_on_belt => :untracked
  :matched or :slipped or :vanished or :still_on_belt or :diverted or :joined => none
}

pub spec fn doubt_after(
  doubt: Doubt?,
  outcome: Outcome,
  is_crowded: Bool,
  is_disturbed: Bool,
) -> Doubt? {
  if doubt is not none { return doubt }
  if is_crowded { return :crowded }
  if is_disturbed and doubt_from(outcome) is none { :disturbed } else { doubt_from(outcome) }
}

// The first doubt that a bag's journey has raised so far. Only `add_step` can change it.
pub type Identity { pub readonly doubt: Doubt? }

pub fn Identity.new() -> Identity { Identity { doubt: none } }

pub inline fn Identity.add_step(
  edit self,
  outcome: Outcome,
  is_crowded: Bool = false,
  is_disturbed: Bool = false,
) {
  // A bag that has been in a merge is never shown as certain again.
  claim if outcome is :merged { @doubt is not none }

  // Nor is any other doubt ever dropped.
  claim if old @doubt is not none { @doubt == old @doubt }

  if @doubt is none {
    @doubt = if is_crowded { :crowded } else { doubt_from(outcome) }
  }

  if is_disturbed and @doubt is none { @doubt = :disturbed }
}
