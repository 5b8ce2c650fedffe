import icons { Icon }
import locale
import ../rules/money { dollars, percent }
import ../rules/outlook { Switch }
import ../rules/product { Product }
import ../rules/warnings { drops_between }
import ../session
import ./figures { Parts, Signed }

pub view Card(product: Product) {
  live switch = session.switches.first_where(it => it.product.id == product.id)

  <article class="product" id="product-{product.id}">
    <header><h3>{product.name()}</h3></header>
    if @switch is some(switch) and product.details.offer is some(offer) {
      <p class="route">"{product.details.supplier.text} → {offer.supplier.text}"</p>
      <Figures switch={switch}/>
      <footer>
        <span><Icon name={icons.calendar}/>{locale.date(switch.on)}</span>
        if product.approval is some(approval) {
          <span class="approval"><Icon name={icons.badge_check}/>{approval.by.text}</span>
        }
      </footer>
    } else {
      <p class="route">
        "{product.details.supplier.text} · {dollars(product.details.yearly_spend())}"
      </p>
    }
  </article>
}

view Figures(switch: Switch) {
  live drops = drops_between(session.plan.contracts, switch.without, switch.books_with())

  <p class="net">
    <Signed amount={switch.saving.net()}/>
    <small>
      if switch.is_made() { "in the total" } else { "if switched" }
    </small>
  </p>
  <Parts saving={switch.saving}/>
  for at, drop in @drops key at {
    <p class="flag loses">
      <Icon name={icons.triangle_alert}/>
      "Loses {drop.contract.name.text}'s {percent(drop.from.units)}"
    </p>
  }
}
