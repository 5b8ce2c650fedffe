import ../popups
import ../session
import ./approval_dialog { ApprovalDialog }
import ./contract_dialog { ContractDialog }
import ./file_dialog { ImportDialog, OpenDialog }
import ./help_dialog { HelpDialog }
import ./product_dialog { ProductDialog }
import ./settings_dialog { SettingsDialog }
import ./timing_dialog { TimingDialog }

// Draws the dialog that's open. One about a product goes if another tab removes that product.
pub view OpenPopup() {
  match popups.current {
    some(:approval(id, landing)) => if session.plan.product(id) is some(product) {
      <ApprovalDialog key={id} product={product} landing={landing}/>
    }
    some(:timing(id, landing)) => if session.plan.product(id) is some(product) {
      <TimingDialog key={id} product={product} landing={landing}/>
    }
    some(:new_product) => <ProductDialog product={none}/>
    some(:product(id)) => if session.plan.product(id) is some(product) {
      <ProductDialog key={id} product={product}/>
    }
    some(:contract(original)) => <ContractDialog contract={original}/>
    some(:import_products) => <ImportDialog/>
    some(:open_board) => <OpenDialog/>
    some(:new_board) => <SettingsDialog is_new/>
    some(:settings) => <SettingsDialog is_new={false}/>
    some(:help) => <HelpDialog/>
    none => {}
  }
}
