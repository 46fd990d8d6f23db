// What an import would do. The errors and the warnings come first, and each list is in pages.
import fields
import locale
import extra/data_table { Column, DataTable, Query, column }
import ../../src/previewing { Change, LoneReviewer, Loss, NewRow, Preview }
import ../../src/spreadsheet { Problem }

pub view ImportPreview(preview: Preview, is_busy: Bool, on.confirm) {
  faulty_rows = Set.of(preview.problems.map(problem => problem.row)).size
  has_work = not preview.new.is_empty() or preview.changed > 0

  <dl class="stats">
    <Count label="New" count={preview.new.size}/>
    <Count label="Changed" count={preview.changed}/>
    <Count label="Unchanged" count={preview.unchanged}/>
    <Count label="Lose an approval" count={preview.losses.size} is_warning={true}/>
    <Count label="One reviewer" count={preview.lone_reviewers.size} is_warning={true}/>
  </dl>
  if not preview.ignored.is_empty() {
    <div class="alert ignored">
      <p>
        "These columns are ignored, so nothing in them comes in: {locale.list(preview.ignored)}."
      </p>
    </div>
  }
  <div class="row decision">
    <button
      class="primary"
      disabled={is_busy or faulty_rows > 0 or not has_work}
      on.click={on.confirm()}
    >
      "Confirm the import"
    </button>
    if faulty_rows > 0 {
      <strong class="danger">
        "Nothing can be saved, because of errors in {faulty_rows.with_noun("row", "rows")}. Correct the file, and choose it again."
      </strong>
    } else if has_work {
      <span class="muted">"This saves the whole file at once."</span>
    } else {
      <span class="muted">"This file changes nothing."</span>
    }
  </div>
  <Listing
    label="Errors"
    rows={preview.problems}
    id_of={problem_id}
    columns={[column("column", "Column"), text("reason", "Reason")]}
  />
  <Listing
    label="Items that would lose an approval"
    rows={preview.losses}
    id_of={loss_id}
    columns={[item(), text("cause", "Why")]}
  />
  <Listing
    label="Items that would have only one independent reviewer"
    rows={preview.lone_reviewers}
    id_of={lone_reviewer_id}
    columns={[item(), text("reviewer", "Reviewer")]}
  />
  <Listing
    label="Changes"
    rows={preview.changes}
    id_of={change_id}
    columns={[
      item(),
      column("column", "Column", filter: true),
      text("was", "Old value"),
      text("now", "New value"),
    ]}
  />
  <Listing
    label="New items"
    rows={preview.new}
    id_of={new_row_id}
    columns={[
      item(),
      column("kind", "Kind"),
      text("title", "Title"),
      text("location", "Location"),
      column("source", "Derives from"),
      text("qualified", "Qualified"),
    ]}
  />
}

fn problem_id(problem: Problem) -> Text { "{problem.row} {problem.column}" }
fn loss_id(loss: Loss) -> Text { loss.code }
fn lone_reviewer_id(lone: LoneReviewer) -> Text { lone.code }
fn change_id(change: Change) -> Text { "{change.code} {change.column}" }
fn new_row_id(new: NewRow) -> Text { new.code }

fn item() -> Column { column("code", "Item") }
fn text(field: Str, label: Str) -> Column { column(field, label, cell_class: "wrap") }

view Count(label: Str, count: Int, is_warning: Bool = false) {
  <div class.caution={is_warning and count > 0}><dt>{label}</dt><dd>{count.with_commas()}</dd></div>
}

// A list that fits on one page needs no search and no paging.
view Listing<T: fields.Fields + Owned + Copy>(
  label: Str,
  rows: List<T>,
  id_of: fn(T) -> Text,
  columns: List<Column>,
) {
  var query = Query { page_size: 10 }
  live all_columns = [column("row", "Row")] + columns
  live table = data_table.table(rows, id_of, @all_columns, @query, on.query: @query = value)

  if rows.is_empty() { return }
  <section class="listing" aria-label={label}>
    <h2>{label}</h2>
    if rows.size <= 10 {
      <data_table.Table table={@table} label={label}/>
    } else {
      <DataTable table={@table} label={label}/>
    }
  </section>
}
