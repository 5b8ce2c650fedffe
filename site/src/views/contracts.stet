// Each contract's terms, and the working behind its rebate.
import fields
import icons { Icon }
import extra/data_table
import widgets/toasts
import ../popups
import ../rules/contract { Contract, Tally }
import ../rules/money { dollars, percent }
import ../rules/name { Name }
import ../session
import ./meter { Legend, Meter }
import ./words { level, terms }

pub view Contracts() {
  if session.board.contracts.is_empty() {
    <div class="empty">
      <Icon name={icons.file_text}/>
      <h2>"No contracts yet"</h2>
      <p>"Add each rebate that you get from a current supplier, or would get from a new one."</p>
    </div>
  } else {
    <div class="contracts">
      for at, contract in session.board.contracts key contract.name.key {
        <Sheet contract={contract} at={at}/>
      }
    </div>
    <Legend/>
  }
}

view Sheet(contract: Contract, at: Size) {
  live before = session.horizon.this_year.before.tallies[at]
  live now = session.horizon.this_year.now.tallies[at]
  live forecast = session.forecast.tallies[at]
  live rows: List<Row> = [
    row(contract, "Before any switch", @before),
    row(contract, "Now", @now),
    row(contract, "If all goes ahead", @forecast),
    row(contract, "Next year, as switched", session.horizon.next_year.now.tallies[at]),
    row(
      contract,
      "The year after next, as switched",
      session.horizon.year_after_next.now.tallies[at],
    ),
  ]

  live columns = columns_for(contract)
  live table = data_table.table(@rows, row => row.when, @columns)

  <article class="contract">
    <header>
      <h2>{contract.name.text}</h2>
      <button
        class="ghost icon"
        aria-label="Edit {contract.name.text}"
        data-tip="Edit"
        on.click={popups.show(:contract(contract))}
      >
        <Icon name={icons.pencil}/>
      </button>
      <button
        class="ghost icon"
        aria-label="Remove {contract.name.text}"
        data-tip="Remove"
        on.click={remove(contract.name)}
      >
        <Icon name={icons.trash_2}/>
      </button>
    </header>
    <p class="terms">{terms(contract)}</p>
    <ul class="tiers" aria-label="Tiers">
      for index, tier in contract.tiers key index {
        <li class="badge" class.success={contract.tier(@now) == tier}>
          "{percent(tier.rate.units)} from {level(contract, tier.threshold.units)}"
          if contract.basis == :share { " share" }
        </li>
      }
    </ul>
    if not session.board.has_products_for(contract) {
      <p class="alert warning">
        "No product on the board comes under this contract. Check its supplier and category."
      </p>
    }
    <Meter contract={contract} before={@before} now={@now} forecast={@forecast}/>
    <data_table.Table table={@table} label="Working for {contract.name.text}"/>
  </article>
}

fn remove(name: Name) {
  toasts.show("Removed {name.text}. Undo brings it back.")
  session.change_or_warn(board => board.remove_contract(name))
}

data Row { when: Text, measure: Text, rate: Text, paid_on: Text, rebate: Text }
Row is fields.Fields

fn row(contract: Contract, when: Str, tally: Tally) -> Row {
  Row {
    when,
    measure: if contract.basis == :share {
      percent(contract.measure(tally))
    } else {
      dollars(tally.counted)
    },
    rate: percent(contract.rate(tally).units),
    paid_on: dollars(tally.rebated),
    rebate: dollars(contract.rebate(tally)),
  }
}

fn columns_for(contract: Contract) -> List<data_table.Column> {
  [
    data_table.column("when", "When", sortable: false, cell_class: "card-top"),
    figure_column("measure", if contract.basis == :share { "Share" } else { "Spending" }),
    figure_column("rate", "Rate"),
    figure_column("paid_on", "Paid on"),
    figure_column("rebate", "Rebate"),
  ]
}

fn figure_column(field: Str, label: Str) -> data_table.Column {
  data_table.column(field, label, sortable: false, numeric: true)
}
