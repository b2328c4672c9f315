// The lawyers' register of who has agreed to what.
import browser
import csv
import icons { Icon }
import extra/data_table { DataTable, FilterOption, column }
import ../../src/customers { Customer }
import ../../src/deadlines { Status }
import ./layout { Shell }

view CustomersScreen() at "/customers" in Shell {
  live everyone = await Server.customers.list()
  live statuses = Status.all.map(status => FilterOption { value: status.name, label: status.label })
  live columns = [
    column("name", "Name"),
    column("email", "Email"),
    column("status", "Status", options: @statuses),
    column("due_count", "Clauses due"),
    column("accepted", "Last edition"),
    column("accepted_at", "Agreed on"),
    column("deadline", "Deadline"),
  ]
  live table = data_table.table(@everyone, customer => customer.id, @columns, default_sort: "name")

  <title>"Customers"</title>
  <header>
    <hgroup><h1>"Customers"</h1><p>"Who has agreed to what, and who still has to."</p></hgroup>
    <button on.click={Files.download(File([spreadsheet(@table.matching_rows())], "customers.csv"))}>
      <Icon name={icons.download}/>"Download as CSV"
    </button>
  </header>
  <dl class="stats">
    for status in Status.all if status != :inactive {
      <div>
        <dt>{status.label}</dt><dd>"{@everyone.count(it => it.status == status).with_commas()}"</dd>
      </div>
    }
  </dl>
  <DataTable table={@table} label="Customers" empty="No customer has joined yet.">
    view cell(customer, field) {
      match field {
        "name" => <a class="row-link" href="/customers/{customer.id}">{customer.name}</a>
        "status" => <StatusLabel status={customer.status}/>
        else => "{@table.cell_text(customer, field)}"
      }
    }
  </DataTable>
}

pub view StatusLabel(status: Status) { <span class="status {tone(status)}">{status.label}</span> }

table tone(status: Status) -> Literal {
  :asked_again  => "warning"
  :overdue      => "danger"
  :declined     => "primary"
  :never_agreed => "danger"
  :up_to_date   => "success"
  :inactive     => "muted"
}

fn spreadsheet(rows: [Customer]) -> Text {
  var sheet = csv.Writer.for_people(',')
  sheet.write_row([
    "Name", "Email", "Status", "Clauses due", "Last edition", "Agreed on", "Deadline",
  ])
  for row in rows {
    edition = row.accepted.map(number => "{number}") else ""
    agreed_on = row.accepted_at.map(at => "{at}") else ""
    deadline = row.deadline.map(at => "{at}") else ""
    sheet.write_row([
      row.name,
      row.email,
      row.status.label,
      "{row.due_count}",
      edition,
      agreed_on,
      deadline,
    ])
  }

  "\u{feff}{sheet.take_text()}"  // Excel needs that mark to read it as UTF-8.
}
