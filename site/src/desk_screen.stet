// The editors' desk, with a tray each for the puzzles that are waiting, sent back and accepted.
import calls
import extra/data_table { Query }
import widgets/relative_time { RelativeTime }
import widgets/tabs
import ../../src/desk
import ../../src/trays { Entry, Tray }
import ./authors { Author }
import ./badges { GradeLine, Thumbnail }
import ./layout { Shell }

table tray_words(tray: Tray) -> (Str, Str) {
  :waiting  => ("Waiting", "Nothing is waiting for you.")
  :returned => ("Sent back", "No puzzle is back with its author.")
  :accepted => ("Accepted", "No puzzle has been accepted yet.")
}

view DeskScreen(
  edit tray: Tray = :waiting,
  edit search: Text = "",
  edit sort: Text = "",
  edit page: Int = 1,
  edit page_size: Int = 25,
) at "/desk" in Shell {
  live query = Query { search: @search, sort: @sort, page: @page, page_size: @page_size }
  live found = await Server.trays.list(@tray, Query {
    search: @search,
    sort: @sort,
    page: @page,
    page_size: @page_size,
  })

  live latest_addresses = Server.desk.addresses(@found.rows.map(entry => entry.author_id))
  live addresses = calls.keep_previous(@latest_addresses)

  live columns = [
    data_table.column("title", "Puzzle", cell_class: "wrap"),
    data_table.column("author", "Author", cell_class: "wrap"),
    data_table.column("size", "Size", has_data: false),
    data_table.column("grade", "Grade"),
    data_table.column("sent_at", "Sent"),
  ]
  live table = data_table.table(
    @found.rows,
    entry => entry.id,
    @columns,
    @query,
    default_sort: "sent_at",
    server_total: @found.total,
    is_loading: @found.query != @query,
    on.query: (@search, @sort, @page, @page_size) =
      (value.search, value.sort, value.page, value.page_size),
  )

  <title>"Desk"</title>
  <header>
    <hgroup>
      <h1>"Desk"</h1>
      <p>"Open a puzzle to follow its solution and decide on it."</p>
    </hgroup>
    <div class="search"><data_table.Search table={@table} label="Search titles and authors"/></div>
  </header>
  <tabs.Tabs
    id="trays"
    aria-label="Trays"
    items={Tray.all}
    selected={@tray}
    on.select={(@tray, @page) = (value, 1)}
  >
    view label(shown) { <TrayLabel tray={shown}/> }
  </tabs.Tabs>
  <tabs.Panel id="trays" class="stack">
    <data_table.Table table={@table} label="Puzzles" empty={tray_words(@tray).1}>
      view cell(entry, field) {
        <EntryCell entry={entry} field={field} address={@addresses.value?.get(entry.author_id)}/>
      }
    </data_table.Table>
    if @found.total > 0 { <data_table.Footer table={@table}/> }
  </tabs.Panel>
}

view TrayLabel(tray: Tray) {
  live count = Server.trays.count(tray)

  "{tray_words(tray).0} "
  if @count is some(number) { <span class="badge">"{number}"</span> }
}

view EntryCell(entry: Entry, field: Text, address: Text?) {
  match field {
    "title" => <a class="row-link entry" href="/puzzles/{entry.id}">
      <span class="mount"><Thumbnail picture={entry.picture}/></span>
      {entry.title}
    </a>
    "author" => <Author name={entry.author} address={address}/>
    "size" => "{entry.picture.width} × {entry.picture.height}"
    "grade" => <GradeLine grade={entry.grade}/>
    else => if entry.sent_at is some(sent_at) { <RelativeTime at={sent_at} is_past={true}/> }
  }
}
