import icons { Icon }
import locale
import widgets/menus
import widgets/toasts
import ../moves
import ../popups
import ../rules/landing { Landing }
import ../rules/losses { tiers_lost }
import ../rules/money { dollars }
import ../rules/outlook { Switch }
import ../rules/product { Product, Stage }
import ../session
import ./figures { LostTiers, Parts, Signed }
import ./words { some_of }

pub view Card(product: Product) {
  live switch = session.switches.first_where(it => it.product.id == product.id)

  <article class="product" id="product-{product.id}">
    <header><h3>{product.name()}</h3><CardMenu product={product}/></header>
    if @switch is some(switch) and product.details.offer is some(offer) {
      <p class="route">
        <span>"{product.details.supplier.text} {dollars(product.details.price.units)}"</span>
        " → "
        <span>"{offer.supplier.text} {dollars(offer.price.units)}"</span>
      </p>
      <Figures switch={switch}/>
      <footer>
        <button
          class="link"
          aria-label="Change the date for {product.name()}"
          on.click={popups.show(:timing(product, none))}
        >
          <Icon name={icons.calendar}/>{locale.date(switch.on)}
        </button>
        if product.approval is some(approval) {
          <button
            class="link approval"
            aria-label="Approval of {product.name()}"
            on.click={popups.show(:approval(product, none))}
          >
            <Icon name={icons.badge_check}/>{approval.by.text}
          </button>
        }
      </footer>
    } else {
      <p class="route">
        "{product.details.supplier.text} · {dollars(product.details.yearly_spend())} a year"
      </p>
    }
  </article>
}

view Figures(switch: Switch) {
  live partners = session.partners.get(switch.product.id) else []
  live losses = tiers_lost(session.horizon, switch.product, switch.on)

  <p class="net">
    <Signed amount={switch.saving.net()}/>
    <small>
      if switch.is_made() { "as switched" } else { "if switched" }
    </small>
  </p>
  <Parts saving={switch.saving}/>
  <LostTiers losses={@losses}/>
  if not @partners.is_empty() {
    <p class="flag pairs">
      <Icon name={icons.link}/>"Pays together with {some_of(@partners, :disjunction)}"
    </p>
  }
}

pub view CardMenu(product: Product) {
  <menus.Menu class="ghost icon small more" aria-label="More for {product.name()}">
    view label() { <Icon name={icons.ellipsis}/> }
    if product.details.offer is not none {
      for stage in Stage.all key stage {
        if stage == product.stage { continue }
        <menus.MenuItem on.click={moves.ask(product.id, Landing { stage, before: none })}>
          "Move to {stage.label}"
        </menus.MenuItem>
      }
    }
    <menus.MenuItem on.click={popups.show(:product(product))}>"Edit"</menus.MenuItem>
    if product.details.quantity >= 2 {
      <menus.MenuItem on.click={popups.show(:split(product))}>"Split"</menus.MenuItem>
    }
    <menus.MenuItem on.click={remove(product.id, product.name())}>"Remove"</menus.MenuItem>
  </menus.Menu>
}

fn remove(id: Int, name: Str) {
  toasts.show("Removed {name}. Undo brings it back.")
  session.change_or_warn(board => board.remove(id))
}
