// The editors' desk, with a tray each for the puzzles that are waiting, sent back and accepted.
import calls
import extra/data_table { Query }
import widgets/relative_time { RelativeTime }
import widgets/tabs
import ../../src/desk
import ../../src/issues
import ../../src/trays { Entry, Tray }
import ./authors { Author }
import ./badges { GradeLine, Thumbnail }
import ./choosing { IssueChoice, PlacingCell }
import ./layout { Shell }

table tray_words(tray: Tray) -> (Str, Str) {
  :waiting  => ("Waiting", "Nothing is waiting for you.")
  :returned => ("Sent back", "No puzzle is back with its author.")
  :accepted => ("Accepted", "No puzzle has been accepted yet.")
}

fn query_for(tray: Tray, unused: Bool, search: Str, sort: Str, page: Int, page_size: Int) -> Query {
  filter: Text = if tray is :accepted and unused { "unused:yes" } else { "" }
  Query { search, filter, sort, page, page_size }
}

view DeskScreen(
  edit tray: Tray = :waiting,
  edit search: Text = "",
  edit sort: Text = "",
  edit page: Int = 1,
  edit page_size: Int = 25,
  edit unused: Bool = false,
  edit issue: Text = "",  // The id of the one that puzzles are added to.
) at "/desk" in Shell {
  // An awaited call can use only the screen's parameters, so `found` can't be given `@query`.
  live query = query_for(@tray, @unused, @search, @sort, @page, @page_size)
  live found =
    await Server.trays.list(@tray, query_for(@tray, @unused, @search, @sort, @page, @page_size))

  live listings = Server.issues.list()
  live open_issues = @listings?.filter(listing => not listing.is_printed) else []
  live chosen_issue = @open_issues.first_where(listing => listing.id == @issue)

  live latest_addresses = Server.desk.addresses(@found.rows.map(entry => entry.author_id))
  live addresses = calls.keep_previous(@latest_addresses)

  live columns = [
    data_table.column("title", "Puzzle", cell_class: "wrap"),
    data_table.column("author", "Author", cell_class: "wrap"),
    data_table.column("size", "Size", has_data: false),
    data_table.column("grade", "Grade"),
    data_table.column("sent_at", "Sent"),
    data_table.column("issue", "Issue", hidden: @tray is not :accepted, has_data: false),
  ]
  live table = data_table.table(
    @found.rows,
    entry => entry.id,
    @columns,
    @query,
    default_sort: "sent_at",
    server_total: @found.total,
    is_loading: @found.query != @query,
    own_filters: ["unused"],
    on.query: (@search, @sort, @page, @page_size, @unused) =
      (value.search, value.sort, value.page, value.page_size, value.filter != ""),
  )

  <title>"Desk"</title>
  <header>
    <hgroup>
      <h1>"Desk"</h1>
      <p>"Open a puzzle to follow its solution and decide on it."</p>
    </hgroup>
    <div class="search"><data_table.Search table={@table} label="Search titles and authors"/></div>
  </header>
  <tabs.Tabs
    id="trays"
    aria-label="Trays"
    items={Tray.all}
    selected={@tray}
    on.select={(@tray, @page) = (value, 1)}
  >
    view label(shown) { <TrayLabel tray={shown}/> }
  </tabs.Tabs>
  <tabs.Panel id="trays" class="stack">
    if @tray is :accepted {
      <div class="row">
        <label>
          <input type="checkbox" checked={@unused} on.change={(@unused, @page) = (checked, 1)}/>
          "Unused only"
        </label>
        <IssueChoice listings={@open_issues} id={edit @issue}/>
      </div>
    }
    <data_table.Table table={@table} label="Puzzles" empty={tray_words(@tray).1}>
      view cell(entry, field) {
        if field == "issue" {
          <PlacingCell entry={entry} chosen={@chosen_issue}/>
        } else {
          <EntryCell entry={entry} field={field} address={@addresses.value?.get(entry.author_id)}/>
        }
      }
    </data_table.Table>
    if @found.total > 0 { <data_table.Footer table={@table}/> }
  </tabs.Panel>
}

view TrayLabel(tray: Tray) {
  live count = Server.trays.count(tray)

  "{tray_words(tray).0} "
  if @count is some(number) { <span class="badge">"{number}"</span> }
}

view EntryCell(entry: Entry, field: Text, address: Text?) {
  match field {
    "title" => <a class="row-link entry" href="/puzzles/{entry.id}">
      <span class="mount"><Thumbnail picture={entry.picture}/></span>
      {entry.title}
    </a>
    "author" => <Author name={entry.author} address={address}/>
    "size" => "{entry.picture.width} × {entry.picture.height}"
    "grade" => <GradeLine grade={entry.grade}/>
    else => if entry.sent_at is some(sent_at) { <RelativeTime at={sent_at} is_past={true}/> }
  }
}
