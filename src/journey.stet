// One bag's trip along the line, and how far its identity can be trusted.
import ./section { Outcome }

// Why a bag may not be the one that passed the first sensor under its number.
pub type Doubt =
  | merged     // it has shared a shadow with another bag
  | split      // its shadow came apart
  | crowded    // another bag may have been hidden in its shadow
  | untracked  // it wasn't followed from the first sensor

// What one sensor made of the bag. `outcome` is none at the line's first sensor, and `event`, an
// index among the sensor's events, is none if the bag didn't arrive.
pub data Step { outcome: Outcome?, event: u32?, doubt: Doubt? }

// There's a step for each sensor from `first_sensor` on, until the bag is lost or the line ends.
pub type Journey { pub readonly first_sensor: Size, pub readonly steps: List<Step> }
  claim @steps.size > 0

  // A bag that has been in a merge is never shown as certain again.
  claim every at in 0..@steps.size {
    if @steps[at].outcome is some(:merged) {
      every later in at..@steps.size { @steps[later].doubt is not none }
    }
  }

  // Nor is any other doubt ever dropped.
  claim every at in 1..@steps.size {
    if @steps[at - 1].doubt is not none { @steps[at].doubt == @steps[at - 1].doubt }
  }

table doubt_from(outcome: Outcome?) -> Doubt? {
  some(:merged)                             => :merged
  some(:split)                              => :split
  some(:appeared) or some(:already_on_belt) => :untracked
  some(:matched) or some(:slipped) or some(:vanished) or some(:still_on_belt) or none => none
}

pub fn Journey.new(first_sensor: Size, outcome: Outcome?, event: u32) -> Journey {
  Journey { first_sensor, steps: [Step { outcome, event, doubt: doubt_from(outcome) }] }
}

pub fn Journey.add_step(edit self, outcome: Outcome, event: u32?, may_hide_bag: Bool = false) {
  new_doubt: Doubt? = if may_hide_bag { :crowded } else { doubt_from(outcome) }
  doubt = @steps[@steps.size - 1].doubt else new_doubt
  @steps.push(Step { outcome, event, doubt })
}
