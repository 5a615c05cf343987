// Every request that the user may see, to search, filter and sort.
import fields
import locale
import time { Date }
import extra/data_table { DataTable }
import ../../src/polls { Status }
import ../../src/requests { Summary }
import ./layout { Shell }
import ./words

data Row {
  id: Text,
  title: Text,
  topic: Text,
  apartment: Text,
  asked_by: Text,
  asked_on: Date,
  stage: Text,
  last_day: Date?,
}

Row is fields.Fields

fn Row.new(summary: Summary) -> Row {
  Row {
    id: summary.id,
    title: summary.subject.title,
    topic: words.topic(summary.subject.topic).text,
    apartment: summary.apartment,
    asked_by: summary.asked_by,
    asked_on: summary.asked_on,
    stage: stage(summary.status),
    last_day: match summary.status {
      :permitted(ends) => ends
      :expired(last_day) => last_day
      else => none
    },
  }
}

// A status without its date, so that a filter can gather those that are alike.
fn stage(status: Status) -> Text {
  match status {
    :permitted(_) => "Permitted"
    :expired(_) => "Ended"
    else => words.status(status).text
  }
}

view RequestsScreen() at "/requests" in Shell {
  live summaries = await Server.requests.list()
  live tones = Map.of(@summaries, summary => (summary.id, words.status(summary.status).tone))
  live columns = [
    data_table.column("title", "Request", cell_class: "wrap"),
    data_table.column("apartment", "Apartment", filter: true),
    data_table.column("asked_by", "Asked by"),
    data_table.column("topic", "About", filter: true),
    data_table.column("asked_on", "Asked on"),
    data_table.column("stage", "Status", filter: true),
    data_table.column("last_day", "Last day"),
  ]
  live table = data_table.table(@summaries.map(summary => Row(summary)), row => row.id, @columns)

  <title>"Requests"</title>
  <header>
    <hgroup>
      <h1>"Requests"</h1>
      <p>"Every request and permission that concerns you, newest first."</p>
    </hgroup>
  </header>
  <DataTable table={@table} label="Requests" empty="There are no requests yet.">
    view cell(row, field) {
      match field {
        "title" => <a class="row-link" href="/requests/{row.id}">{row.title}</a>
        "stage" => <span class="badge {@tones.get(row.id) else "neutral"}">{row.stage}</span>
        "asked_on" => "{locale.date(row.asked_on)}"
        "last_day" => if row.last_day is some(day) { {locale.date(day)} }
        else => "{@table.cell_text(row, field)}"
      }
    }
  </DataTable>
}
