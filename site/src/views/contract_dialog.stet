import editing { Draft }
import icons { Icon }
import ../popups
import ../rules/contract { Basis, Contract }
import ../rules/contract_draft { ContractDraft, TierDraft }
import ../rules/name { shows }
import ../session
import ./form { FormDialog, NameField }
import ./numbers { Advice, AmountInput, PercentInput, all_read }

// Edits a contract, or adds one if it's given none.
pub view ContractDialog(seen: Contract?) {
  var draft = Draft.of(seen.map(it => ContractDraft.of(it)) else ContractDraft {})
  var problem: Text? = none

  live basis = @draft.basis.value() else panic("one is always chosen")

  fn save(seen: Contract?) {
    contract = all_read(@draft.value()).finish()
    session.change(board => board.put_contract(contract, seen: seen))
    popups.close()
  }

  <FormDialog
    class="roomy"
    title={if seen is none { "Add a contract" } else { "Edit contract" }}
    problem={@problem}
    on.submit={save(seen) catch error { @problem = "{error}" }}
  >
    <div class="fields">
      <label>"Name" <input autofocus value={edit @draft.name}/></label>
      <NameField label="Supplier" entry={edit @draft.supplier} known={session.board.suppliers()}/>
    </div>
    <div class="fields">
      <label>
        "Rebate depends on"
        <select value={edit @draft.basis}>
          <option value="spend">"Yearly spending"</option>
          <option value="share">"Share of a category"</option>
        </select>
      </label>
      <NameField
        label="Category"
        hint={if @basis == :spend { "All categories" } else { "" }}
        entry={edit @draft.category}
        known={session.board.categories()}
      />
    </div>
    if shows(@draft.category.text()) {
      <label>
        <input type="checkbox" checked={edit @draft.is_bundled}/>
        "It's paid on everything from this supplier, and not just this category"
      </label>
    }
    <Tiers tiers={edit @draft.tiers} basis={@basis}/>
    view buttons() { <button class="primary">"Save contract"</button> }
  </FormDialog>
}

view Tiers(edit tiers: Draft<List<TierDraft>>, basis: Basis) {
  fn add_tier() {
    id = (@tiers.last()?.id.value() else 0) + 1
    @tiers.push(Draft.of(TierDraft { id }))
  }

  <fieldset tabindex="-1">
    <legend>"Tiers"</legend>
    <small class="muted">"The highest tier that's met is paid from the first dollar."</small>
    for at, tier in @tiers {
      <TierFields
        tier={edit @tiers[at]}
        number={at + 1}
        basis={basis}
        on.remove={@tiers.retain(other => other.id != tier.id)}
      />
    }
    <button type="button" class="small" on.click={add_tier()}>
      <Icon name={icons.plus}/>"Add a tier"
    </button>
  </fieldset>
}

table threshold_advice(basis: Basis) -> Str {
  :spend => "Enter the threshold in dollars, such as 80,000, with no $ sign and at most two decimal places. It can be from 0 to 1,000,000,000."
  :share => "Enter the threshold as a percentage, such as 80, with no % sign and at most two decimal places. It can be from 0 to 100."
}

const rate_advice = "Enter the rebate as a percentage, such as 2.5, with no % sign and at most two decimal places. It can be from 0 to 100."

view TierFields(edit tier: Draft<TierDraft>, number: Int, basis: Basis, on.remove) {
  var is_threshold_refused = false
  var is_rate_refused = false

  live unit = if basis == :share { "% share" } else { "$ a year" }

  <div class="tier">
    "From"
    <div class="input">
      <AmountInput
        id="threshold-{number}"
        aria-label="Threshold {number}"
        draft={edit @tier.threshold}
        on.refusal={@is_threshold_refused = value}
      />
      <span>{@unit}</span>
    </div>
    "pays"
    <div class="input">
      <PercentInput
        id="rebate-{number}"
        aria-label="Rebate {number}"
        draft={edit @tier.rate}
        on.refusal={@is_rate_refused = value}
      />
      <span>"%"</span>
    </div>
    <button
      type="button"
      class="ghost icon"
      aria-label="Remove tier {number}"
      on.click={on.remove()}
    >
      <Icon name={icons.x}/>
    </button>
  </div>
  if @is_threshold_refused { <Advice text={threshold_advice(basis)}/> }
  if @is_rate_refused { <Advice text={rate_advice}/> }
}
