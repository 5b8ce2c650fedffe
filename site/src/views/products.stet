// Every product in one table, to sort, search and filter.
import fields
import icons { Icon }
import locale
import extra/data_table { Column, DataTable, FilterOption }
import ../files
import ../popups
import ../rules/money { Cents, dollars }
import ../rules/name { Name, distinct_names }
import ../rules/outlook { Switch }
import ../rules/product { Product }
import ../session
import ./card { CardMenu }
import ./figures { Signed }

data Row {
  id: Int,
  name: Text,
  category: Text,
  category_key: Text,
  stage: Text,
  quantity: Int,
  unit: Text,
  supplier: Text,
  supplier_key: Text,
  price: Cents,
  spend: Cents,
  new_supplier: Text?,
  new_item: Text?,
  new_price: Cents?,
  saving: Cents?,
}

Row is fields.Fields

// An older board's name may not show, and then its key is empty, which no filter would find.
fn filter_key(name: Name) -> Text {
  if name.key.is_empty() { "\u{200b}" } else { name.key }
}

fn row_for(product: Product, switches: [Switch]) -> Row {
  details = product.details
  Row {
    id: product.id,
    name: product.name(),
    category: details.category.text,
    category_key: filter_key(details.category),
    stage: product.stage.label,
    quantity: details.quantity,
    unit: details.unit,
    supplier: details.supplier.text,
    supplier_key: filter_key(details.supplier),
    price: details.price.units,
    spend: details.yearly_spend(),
    new_supplier: details.offer?.supplier.text,
    new_item: details.offer?.item.text,
    new_price: details.offer?.price.units,
    saving: switches.first_where(switch => switch.product.id == product.id)?.saving.net(),
  }
}

// It filters by the names' keys, so that names which match are one entry, as they are to a
// contract.
fn name_column(field: Str, label: Str, names: [Name]) -> Column {
  var options =
    distinct_names(names).map(name => FilterOption { value: filter_key(name), label: name.text })
  locale.sort_by(edit options, option => option.label)
  data_table.column("{field}_key", label, options: options, also_shows: [field])
}

live columns = [
  data_table.column("name", "Product", cell_class: "card-top"),
  name_column("category", "Category", session.board.products.map(it => it.details.category)),
  data_table.column("stage", "Stage", filter: true),
  name_column("supplier", "Supplier", session.board.products.map(it => it.details.supplier)),
  data_table.column("quantity", "Yearly quantity"),
  data_table.column("price", "Price", searchable: false),
  data_table.column("spend", "Yearly spending", searchable: false),
  data_table.column("new_supplier", "Replacement", also_shows: ["new_item"]),
  data_table.column("new_price", "New price", searchable: false),
  data_table.column("saving", "True saving", searchable: false),
  data_table.actions_column("Actions"),
]

pub view Products() {
  live rows = session.board.products.map(product => row_for(product, session.switches))
  live table = data_table.table(@rows, row => "{row.id}", @columns, default_sort: "name")

  <div class="sheet">
    <DataTable table={@table} label="Products" empty="There are no products yet.">
      view cell(row, field) {
        match field {
          "name" => <b>{row.name}</b>
          "category_key" => "{row.category}"
          "supplier_key" => "{row.supplier}"
          "quantity" => {
            "{row.quantity.with_commas()} " <small class="muted">{row.unit}</small>
          }
          "price" => "{dollars(row.price)}"
          "spend" => "{dollars(row.spend)}"
          "new_supplier" => {
            {row.new_supplier else ""} " " <small class="muted">{row.new_item else ""}</small>
          }
          "new_price" => if row.new_price is some(price) { {dollars(price)} }
          "saving" => if row.saving is some(saving) { <Signed amount={saving}/> }
          "actions" => if session.board.product(row.id) is some(product) {
            <CardMenu product={product}/>
          }
          else => "{@table.cell_text(row, field)}"
        }
      }
      view buttons() {
        <button on.click={popups.show(:import_products)}>
          <Icon name={icons.upload}/>"Import CSV"
        </button>
        <button on.click={files.download_products()}>
          <Icon name={icons.download}/>"Export CSV"
        </button>
      }
    </DataTable>
    <small class="muted">
      "A true saving is what one switch adds this year, after rebates and its switching cost, with every other product as it is. Products share thresholds, so these needn't add up to the total."
    </small>
  </div>
}
