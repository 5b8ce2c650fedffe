import icons { Icon }
import ../popups
import ../rules/contract { Contract }
import ../rules/contract_draft { ContractDraft }
import ../session
import ./form { FormDialog, NameField }

// Edits a contract, or adds one if it's given none.
pub view ContractDialog(contract: Contract?) {
  var draft = if contract is some(known) { ContractDraft.of(known) } else { ContractDraft {} }
  var problem: Text? = none

  fn save() {
    (finished, replacing) = (@draft.finish(), copy contract)
    session.change(plan => plan.put_contract(finished, replacing: replacing))
    popups.close()
  }

  <FormDialog
    class="roomy"
    title={if contract is none { "Add a contract" } else { "Edit contract" }}
    problem={@problem}
    on.submit={save() catch error { @problem = "{error}" }}
  >
    <div class="fields">
      <label>"Name" <input autofocus value={edit @draft.name}/></label>
      <NameField label="Supplier" text={edit @draft.supplier} known={session.plan.suppliers()}/>
    </div>
    <div class="fields">
      <label>
        "Rebate depends on"
        <select value={edit @draft.basis}>
          <option value="spend">"Yearly spending"</option>
          <option value="share">"Share of a category"</option>
        </select>
      </label>
      <NameField
        label="Category"
        hint={if @draft.basis == :spend { "All categories" } else { "" }}
        text={edit @draft.category}
        known={session.plan.categories()}
      />
    </div>
    if not @draft.category.is_blank() {
      <label>
        <input type="checkbox" checked={edit @draft.is_bundled}/>
        "It's paid on everything from this supplier, and not just this category"
      </label>
    }
    <Tiers draft={edit @draft}/>
    view buttons() { <button class="primary">"Save contract"</button> }
  </FormDialog>
}

view Tiers(edit draft: ContractDraft) {
  live unit = if @draft.basis == :share { "% share" } else { "$ a year" }

  <fieldset tabindex="-1">
    <legend>"Tiers"</legend>
    <small class="muted">"The highest tier that's met is paid from the first dollar."</small>
    for at, tier in @draft.tiers {
      <div class="tier">
        "From"
        <div class="input">
          <input
            inputmode="decimal"
            aria-label="Threshold {at + 1}"
            value={edit @draft.tiers[at].threshold}
          />
          <span>{@unit}</span>
        </div>
        "pays"
        <div class="input">
          <input
            inputmode="decimal"
            aria-label="Rebate {at + 1}"
            value={edit @draft.tiers[at].rate}
          />
          <span>"%"</span>
        </div>
        <button
          type="button"
          class="ghost icon"
          aria-label="Remove tier {at + 1}"
          on.click={@draft.tiers.retain(other => other.id != tier.id)}
        >
          <Icon name={icons.x}/>
        </button>
      </div>
    }
    <button type="button" class="small" on.click={@draft.add_tier()}>
      <Icon name={icons.plus}/>"Add a tier"
    </button>
  </fieldset>
}
