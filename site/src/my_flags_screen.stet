// A member's own record, and the flags that it comes from.
import extra/data_table
import ../../share/terms { FlagOutcome }
import ../../share/weights { Record }
import ../../src/flags { ListedFlag }
import ./parts { Ago, link_to }
import ./shell { Shell }
import ./weight_bar { WeightBar }

view MyFlagsScreen() at "/my-flags" in Shell {
  live mine = await Server.flags.mine()

  <title>"My flags"</title>
  <main class="flow reading">
    <hgroup>
      <h1>"My flags"</h1>
      <p>"Only you can see this page. " <a href="/guide">"How flagging works"</a></p>
    </hgroup>
    <OwnWeight record={@mine.record}/>
    <dl class="stats">
      <div><dt>"Upheld"</dt><dd>{@mine.record.upheld}</dd></div>
      <div><dt>"Rejected"</dt><dd>{@mine.record.rejected}</dd></div>
      <div><dt>"Waiting"</dt><dd>{@mine.flags.count(flag => flag.outcome is :waiting)}</dd></div>
    </dl>
    <FlagTable listed={@mine.flags}/>
  </main>
}

view OwnWeight(record: Record) {
  live if_upheld = Record { ..record, upheld: record.upheld + 1 }.weight()
  live if_rejected = Record { ..record, rejected: record.rejected + 1 }.weight()

  <div class="card stack own-weight">
    <h2>"Your next flag weighs {record.weight()}"</h2>
    <WeightBar weights={[record.weight()]}/>
    <p>
      "One more upheld flag would make that {@if_upheld}, and one more rejected would make it {@if_rejected}."
    </p>
  </div>
}

view FlagTable(listed: List<ListedFlag>) {
  live columns = [
    data_table.column("author", "Post", cell_class: "quoted"),
    data_table.column("reason", "Reason"),
    data_table.column("weight", "Weight", numeric: true),
    data_table.column("outcome", "Outcome"),
    data_table.column("raised_at", "Flagged"),
  ]
  live table = data_table.table(
    listed,
    flag => "{flag.place.post_id}/{flag.case_number}",
    @columns,
    default_sort: "-raised_at",
  )

  <data_table.Table table={@table} label="Your flags" empty="You haven't flagged anything.">
    view cell(flag, field) {
      match field {
        "author" => <a class="row-link" href={link_to(flag.place)}>
          "{flag.author}, in “{flag.place.topic_title}”"
        </a>
        "reason" => "{flag.reason.label}"
        "outcome" => <div>
          <OutcomeBadge outcome={flag.outcome}/>
          if flag.is_reversal { <small class="reversal">"on reversal"</small> }
        </div>
        "raised_at" => <Ago moment={flag.raised_at}/>
        else => "{@table.cell_text(flag, field)}"
      }
    }
  </data_table.Table>
  <data_table.Footer table={@table}/>
}

view OutcomeBadge(outcome: FlagOutcome) {
  match outcome {
    :waiting => <span class="badge">"Waiting"</span>
    :upheld => <span class="badge success">"Upheld"</span>
    :rejected => <span class="badge danger">"Rejected"</span>
  }
}
