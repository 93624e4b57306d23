// Every step that moderators have taken about a member, with the latest first.
import locale
import extra/data_table
import ../../src/member_page { ListedStep }
import ./step_dialogs { RestoreButton }

pub view StepTable(member_id: Str, steps: List<ListedStep>) {
  live columns = [
    data_table.column("measure", "Step", sortable: false),
    data_table.column("note", "Note", sortable: false, cell_class: "step-note"),
    data_table.column("moderator", "By", sortable: false),
    data_table.column("taken_at", "When", sortable: false),
  ]
  live table = data_table.table(steps, step => "{step.number}", @columns)

  <data_table.Table table={@table} label="History" empty="They've never been suspended or swept.">
    view cell(step, field) {
      match field {
        "measure" => <StepSummary member_id={member_id} step={step}/>
        "taken_at" => "{locale.date_time(step.taken_at)}"
        else => "{@table.cell_text(step, field)}"
      }
    }
  </data_table.Table>
  if @table.page_count > 1 { <data_table.Footer table={@table}/> }
}

view StepSummary(member_id: Str, step: ListedStep) {
  <div class="step">
    match step.measure {
      :suspension(ends_at) => {
        <strong>"Suspended"</strong>
        <small>"until {locale.date_time(ends_at)}"</small>
      }
      :lifting => <strong>"Suspension lifted"</strong>
      :sweep(span, post_count) => {
        <strong>"Swept {post_count.with_noun("post", "posts")}"</strong>
        <small>{span.label}</small>
        if step.held_count > 0 {
          <RestoreButton
            id={member_id}
            sweep_number={step.number}
            post_id={none}
            label="Restore {step.held_count.with_noun("post", "posts")}"
          />
        }
      }
      :restoring(_, post_count) => <strong>
        "Restored {post_count.with_noun("post", "posts")}"
      </strong>
    }
  </div>
}
