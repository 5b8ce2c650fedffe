import ../popups
import ./approval_dialog { ApprovalDialog }
import ./contract_dialog { ContractDialog }
import ./file_dialog { ImportDialog, OpenDialog }
import ./help_dialog { HelpDialog }
import ./product_dialog { ProductDialog }
import ./settings_dialog { SettingsDialog }
import ./split_dialog { SplitDialog }
import ./timing_dialog { TimingDialog }

// Draws the dialog that's open.
pub view OpenPopup() {
  match popups.current {
    some(:approval(seen, landing)) => <ApprovalDialog seen={seen} landing={landing}/>
    some(:timing(seen, landing)) => <TimingDialog seen={seen} landing={landing}/>
    some(:new_product) => <ProductDialog seen={none}/>
    some(:product(seen)) => <ProductDialog seen={seen}/>
    some(:split(seen)) => <SplitDialog seen={seen}/>
    some(:contract(seen)) => <ContractDialog seen={seen}/>
    some(:import_products) => <ImportDialog/>
    some(:open_board) => <OpenDialog/>
    some(:new_board) => <SettingsDialog is_new/>
    some(:settings) => <SettingsDialog is_new={false}/>
    some(:help) => <HelpDialog/>
    none => {}
  }
}
