import ../popups
import ../rules/product { Product }
import ../session
import ./approval_dialog { ApprovalDialog }
import ./contract_dialog { ContractDialog }
import ./file_dialog { ImportDialog, OpenDialog }
import ./help_dialog { HelpDialog }
import ./product_dialog { ProductDialog }
import ./settings_dialog { SettingsDialog }
import ./split_dialog { SplitDialog }
import ./timing_dialog { TimingDialog }

// Draws the dialog that's open. One about a product goes if another tab removes that product,
// except that a split's stays, to say why it's refused.
pub view OpenPopup() {
  match popups.current {
    some(:approval(id, landing)) => if session.plan.product(id) is some(product) {
      <ApprovalDialog key={identity(product)} product={product} landing={landing}/>
    }
    some(:timing(id, landing)) => if session.plan.product(id) is some(product) {
      <TimingDialog key={identity(product)} product={product} landing={landing}/>
    }
    some(:new_product) => <ProductDialog product={none}/>
    some(:product(id)) => if session.plan.product(id) is some(product) {
      <ProductDialog key={identity(product)} product={product}/>
    }
    some(:split(original)) => <SplitDialog product={original}/>
    some(:contract(original)) => <ContractDialog contract={original}/>
    some(:import_products) => <ImportDialog/>
    some(:open_board) => <OpenDialog/>
    some(:new_board) => <SettingsDialog is_new/>
    some(:settings) => <SettingsDialog is_new={false}/>
    some(:help) => <HelpDialog/>
    none => {}
  }
}

// Another tab may open a different board, in which the same id is another product.
fn identity(product: Product) -> Text { "{product.id} {product.details.name.key}" }
