// The cases that have been ruled on.
import extra/data_table { DataTable, FilterOption, Query }
import ../../share/terms { Verdict }
import ../../share/weights { rough_label }
import ../../src/rulings
import ./parts { Ago, VerdictBadge, case_link }
import ./shell { Shell }

view RulingsScreen(
  edit search: Text = "",
  edit filter: Text = "",
  edit sort: Text = "",
  edit page: Int = 1,
  edit page_size: Int = 25,
) at "/rulings" in Shell {
  live found = await Server.rulings.list(Query {
    search: @search,
    filter: @filter,
    sort: @sort,
    page: @page,
    page_size: @page_size,
  })

  live query = Query {
    search: @search,
    filter: @filter,
    sort: @sort,
    page: @page,
    page_size: @page_size,
  }

  live table = data_table.table(
    @found.rows,
    case => "{case.post_id}/{case.number}",
    columns(),
    @query,
    default_sort: "-ruled_at",
    server_total: @found.total,
    is_loading: @found.query != @query,
    on.query: (@search, @filter, @sort, @page, @page_size) = value.parts(),
  )

  <title>"Rulings"</title>
  <main class="flow">
    <hgroup>
      <h1>"Rulings"</h1><p>"Open a case to look at it again, or to reverse its ruling."</p>
    </hgroup>
    <DataTable table={@table} label="Rulings" empty="Nothing has been ruled on yet.">
      view cell(case, field) {
        match field {
          "excerpt" => <a class="row-link" href={case_link(case.post_id, case.number)}>
            {case.excerpt}
          </a>
          "weight" => "{rough_label(case.weight)}"
          "verdict" => <div>
            <VerdictBadge verdict={case.verdict}/>
            if case.is_reversal { <small class="reversal">"on reversal"</small> }
          </div>
          "ruled_at" => <Ago moment={case.ruled_at}/>
          else => "{@table.cell_text(case, field)}"
        }
      }
    </DataTable>
  </main>
}

fn columns() -> List<data_table.Column> {
  verdicts = Verdict.all.map(verdict => FilterOption { value: verdict.name, label: verdict.label })
  [
    data_table.column("excerpt", "Post", sortable: false, cell_class: "quoted"),
    data_table.column("author", "Author", sortable: false),
    data_table.column("weight", "Weight", sortable: false, numeric: true),
    data_table.column("verdict", "Ruling", sortable: false, filter: true, options: verdicts),
    data_table.column("moderator", "By", sortable: false),
    data_table.column("ruled_at", "When"),
  ]
}
