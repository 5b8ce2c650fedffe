// A product's card, and the rule that it can't be switched without its clinical approval.
import json { Json }
import time { Date }
import ./choice { Choice }
import ./details { Details, Quantity, Substitution }
import ./name { Name, shows }
import ./truth

pub table Stage | label: Str | needs_approval: Bool {
  staying       | "Staying"  | false
  on_trial      | "On trial" | false
  approved      | "Approved" | true
  switched      | "Switched" | true
}

pub data Approval { by: Name, on: Date, reference: Text, covers: Substitution }

pub type Refusal =
  | no_offer
  | not_approved
  | before_approval
  | no_approver
  | approval_in_future
  | approval_for_another
  | already_approved

pub Refusal is Shown {
  fn text(self) -> Text { explain(self) }
}

table explain(refusal: Refusal) -> Str {
  :no_offer             => "This product has no replacement on offer. Edit it to add one."
  :not_approved         => "This product's clinical approval has to be recorded first."
  :before_approval      => "A switch can't be dated before its clinical approval."
  :no_approver          => "Say who gave the approval."
  :approval_in_future   => "An approval can't be dated in the future."
  :approval_for_another => "The replacement has changed since this approval was begun."
  :already_approved     => "This product already has an approval."
}

// Only this file can change a product, and a saved one is tested against these claims as it's read.
pub type Product {
  pub readonly id: Int,
  pub readonly details: Details,
  pub readonly stage: Stage,
  // Until the product is switched, this is only the date that's planned.
  pub readonly switch_on: Date,
  pub readonly approval: Approval?,
}
  claim if @stage == :approved or @stage == :switched { @approval is not none }
  // An approval is for the replacement that's on the card now, and not for an earlier one.
  claim if @approval is some(approval) { @details.substitution() == approval.covers }
  // No patient gets the replacement before the day that it was approved.
  claim if @stage == :switched and @approval is some(approval) { approval.on <= @switch_on }
  claim @stage == :staying or @details.offer is not none

pub Product is Json

pub fn Product.new(id: Int, details: Details, switch_on: Date) -> Product {
  Product { id, details, stage: :staying, switch_on, approval: none }
}

pub fn Product.name(self) -> Str { @details.name.text }

// Only a card that's under Switched counts toward the total.
pub fn Product.choice(self) -> Choice {
  claim identical(result.details, @details)
  claim (result.switched_on is none) == (@stage != :switched)
  claim if result.switched_on is some(day) {
    day == @switch_on and @approval is some(approval) and approval.on <= day
  }

  Choice { details: @details, switched_on: if @stage == :switched { @switch_on } else { none } }
}

// The day to assume when asking what a switch would save. One that has slipped is today.
pub fn Product.expected_on(self, today: Date) -> Date {
  claim result == truth.expected_day(self, today)

  if @stage == :switched { return @switch_on }
  later(later(@switch_on, today), @approval?.on else today)
}

// Its choice on a board where it may be picked for a switch.
pub fn Product.choice_if(self, is_picked: Bool, today: Date) -> Choice {
  claim identical(result, truth.picked_or_not(self, is_picked, today))

  if is_picked {
    Choice { details: @details, switched_on: @expected_on(today) }
  } else {
    @choice()
  }
}

fn later(one: Date, other: Date) -> Date {
  if one < other { other } else { one }
}

pub fn Product.is_in_progress(self) -> Bool { @stage == :on_trial or @stage == :approved }

// Says why the product can't go to this stage with this switch date, if it can't.
pub fn Product.refusal(self, stage: Stage, switch_on: Date) -> Refusal? {
  if stage != :staying and @details.offer is none { return :no_offer }
  if not stage.needs_approval { return none }
  approval = @approval else return :not_approved
  if stage == :switched and switch_on < approval.on { return :before_approval }
  none
}

pub spec fn Product.is_moved(self, from: Product, stage: Stage, switch_on: Date) -> Bool {
  @stage == stage
    and @switch_on == switch_on
    and @id == from.id
    and identical(@details, from.details)
    and identical(@approval, from.approval)
}

pub fn Product.move(edit self, stage: Stage, switch_on: Date) {
  claim if fails { identical(self, old self) }
  claim if succeeds { @is_moved(old self, stage, switch_on) }

  // An approved product is never held back, from the day of its approval on.
  claim if old @approval is some(approval) and approval.on <= switch_on { never fails }

  if @refusal(stage, switch_on) is some(refusal) { fail refusal }
  @stage = stage
  @switch_on = switch_on
}

pub fn Product.approve(edit self, approval: Approval, today: Date) {
  claim if fails { identical(self, old self) }
  claim if succeeds {
    identical(self, Product { ..old self, approval }) and approval.on <= today
  }

  claim if succeeds { shows(approval.by.text) }

  if @approval is not none { fail Refusal.already_approved }
  if @details.substitution() != approval.covers { fail Refusal.approval_for_another }

  // `Name.of` refuses such a name, but one that's read from an older board doesn't go through it.
  if not shows(approval.by.text) { fail Refusal.no_approver }
  if approval.on > today { fail Refusal.approval_in_future }
  @approval = approval
}

pub spec fn Product.is_approved(self, from: Product, approval: Approval) -> Bool {
  identical(@approval, some(approval))
    and @id == from.id
    and @stage == from.stage
    and @switch_on == from.switch_on
    and identical(@details, from.details)
}

pub spec fn Product.is_withdrawn(self, from: Product) -> Bool {
  @approval is none
    and @id == from.id
    and @stage == (if from.stage == :staying { Stage.staying } else { Stage.on_trial })
    and @switch_on == from.switch_on
    and identical(@details, from.details)
}

// A product that relied on the approval goes back on trial.
pub fn Product.withdraw_approval(edit self) {
  claim @is_withdrawn(old self)

  @approval = none
  if @stage.needs_approval { @stage = :on_trial }
}

// Whether these details would make the product's approval void.
pub fn Product.would_lose_approval(self, details: Details) -> Bool {
  @approval is some(approval) and details.substitution() != approval.covers
}

// The same card, with the same stage, date and approval.
pub spec fn Product.stands_as(self, from: Product) -> Bool {
  @id == from.id
    and @stage == from.stage
    and @switch_on == from.switch_on
    and identical(@approval, from.approval)
}

// The same card, with no approval and so no switch.
pub spec fn Product.is_set_back(self, from: Product) -> Bool {
  @id == from.id and @switch_on == from.switch_on and @approval is none
}

pub spec fn Product.is_revised(self, from: Product, details: Details) -> Bool {
  is_same_swap = details.substitution() == from.details.substitution()
  identical(@details, details) and if is_same_swap { @stands_as(from) } else { @is_set_back(from) }
}

pub fn Product.revise(edit self, details: Details) {
  claim @is_revised(old self, details)

  // A new price or quantity costs a product neither its approval nor its place.
  claim if details.substitution() == old @details.substitution() {
    identical(self, Product { ..old self, details })
  }

  if @would_lose_approval(details) { @withdraw_approval() }
  if details.offer is none { @stage = :staying }
  @details = details
}

// An approval is for one named product, so a card that's split off has none. It goes as far as it
// can without one.
pub fn Product.stage_for_split(self) -> Stage {
  if @stage.needs_approval { :on_trial } else { @stage }
}

// The old card stands as it did, and the new one is neither approved nor switched.
pub spec fn Product.is_split_into(self, kept: Product, added: Product) -> Bool {
  @details.is_split_into(kept.details, added.details)
    and kept.stands_as(self)
    and added.stage == (if @stage == :staying { Stage.staying } else { Stage.on_trial })
    and added.switch_on == @switch_on
    and added.approval is none
}

// Gives some of the quantity to a new card, and returns that.
pub fn Product.split_off(edit self, id: Int, name: Name, quantity: Quantity) -> Product {
  proved require quantity < @details.quantity
  claim (old self).is_split_into(self, result)

  (kept, details) = @details.split(name, quantity)
  @details = kept
  Product { id, details, stage: @stage_for_split(), switch_on: @switch_on, approval: none }
}
