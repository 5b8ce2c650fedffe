import ../popups
import ./approval_dialog { ApprovalDialog }
import ./contract_dialog { ContractDialog }
import ./file_dialog { ImportDialog, OpenDialog }
import ./help_dialog { HelpDialog }
import ./product_dialog { ProductDialog }
import ./settings_dialog { SettingsDialog }
import ./split_dialog { SplitDialog }
import ./timing_dialog { TimingDialog }

// Draws the dialog that's open.
pub view OpenPopup() {
  match popups.current {
    some(:approval(original, landing)) => <ApprovalDialog product={original} landing={landing}/>
    some(:timing(original, landing)) => <TimingDialog product={original} landing={landing}/>
    some(:new_product) => <ProductDialog product={none}/>
    some(:product(original)) => <ProductDialog product={original}/>
    some(:split(original)) => <SplitDialog product={original}/>
    some(:contract(original)) => <ContractDialog contract={original}/>
    some(:import_products) => <ImportDialog/>
    some(:open_board) => <OpenDialog/>
    some(:new_board) => <SettingsDialog is_new/>
    some(:settings) => <SettingsDialog is_new={false}/>
    some(:help) => <HelpDialog/>
    none => {}
  }
}
