// The office's overview of every job, with those that are stuck first.
import fields
import extra/data_table { DataTable, FilterOption }
import ../../share/progress { Status }
import ../../share/terms { Dollars }
import ../../share/wording { dollars }
import ../../src/account
import ../../src/office { Summary }
import ./clock { clocks_in, moment_text }
import ./headline { StatusBadge }
import ./layout { Shell }

data Row {
  id: Text,
  address: Text,
  zone: Text,
  is_sample: Bool,
  status: Status,
  holdup: Text,
  deadline: Moment?,
  plumber: Text,
  work: Text,
  price: Dollars?,
}

Row is fields.Fields

fn row_for(job: Summary, now: Moment) -> Row {
  status = job.progress.at(now)
  Row {
    id: job.id,
    address: job.address,
    zone: job.zone,
    is_sample: job.is_sample,
    status,
    // Once a request has expired, no answer is as pressing as the plumber's new time.
    holdup: if status is :expired { job.plumber } else { job.holdouts.join(", ") },
    deadline: job.progress.expires_at,
    plumber: job.plumber,
    work: job.picked?.label else "",
    price: if status is :called_off { none } else { job.price },
  }
}

view OfficeScreen() at "/office" in Shell {
  live summaries = await Server.office.summaries()
  live is_sample_person = await Server.account.is_sample()
  live rows = @summaries.map(job => row_for(job, clock.now))
  live statuses = Status.all.map(status => FilterOption { value: status.name, label: status.label })
  live columns = [
    data_table.column("address", "Address", cell_class: "wrap"),
    data_table.column("status", "Status", options: @statuses, cell_class: "card-top"),
    data_table.column("holdup", "Held up by", cell_class: "wrap"),
    data_table.column("deadline", "Expires"),
    data_table.column("plumber", "Plumber", filter: true),
    data_table.column("work", "Owner's pick"),
    data_table.column("price", "Price"),
  ]
  live table = data_table.table(@rows, row => row.id, @columns, default_sort: "status")

  <title>"Office"</title>
  <h1>"Office"</h1>
  <Totals rows={@rows.filter(row => @is_sample_person or not row.is_sample)}/>
  if @is_sample_person {
    <p class="muted">"These totals count the samples."</p>
  } else if @rows.any(row => row.is_sample) {
    <p class="muted">"These totals leave out the samples."</p>
  }
  <DataTable table={@table} label="Every job" empty="No jobs have been opened yet.">
    view cell(row, field) {
      match field {
        "address" => {
          <a class="row-link" href="/jobs/{row.id}">{row.address}</a>
          if row.is_sample { " " <span class="badge">"Sample"</span> }
        }
        "status" => <StatusBadge status={row.status}/>
        "deadline" => "{row.deadline.map(at => moment_text(at, clock.now, clocks_in(row.zone))) else ""}"
        "price" => "{row.price.map(dollars) else ""}"
        else => "{@table.cell_text(row, field)}"
      }
    }
  </DataTable>
}

view Totals(rows: List<Row>) {
  live begun = rows.filter(row => row.status is :under_way | :finished)

  <dl class="stats">
    <div>
      <dt>"Declined or expired"</dt><dd>{rows.count(row => row.status is :declined | :expired)}</dd>
    </div>
    <div><dt>"Waiting for a yes"</dt><dd>{rows.count(row => row.status is :waiting)}</dd></div>
    <div><dt>"Ready to start"</dt><dd>{rows.count(row => row.status is :ready)}</dd></div>
    <div>
      <dt>"Extra work begun"</dt>
      <dd>{dollars(Dollars.units(@begun.sum(row => row.price?.units else 0)))}</dd>
    </div>
  </dl>
}
