// The editors' list of the magazine's issues.
import icons { Icon }
import router
import extra/data_table
import ../../src/issues { Listing }
import ./badges { PressBadge }
import ./layout { Field, Shell }

view IssuesScreen() at "/issues" in Shell {
  live listings = await Server.issues.list()
  live columns = [
    data_table.column("issue", "Issue", has_data: false),
    data_table.column("puzzle_count", "Puzzles", sortable: false),
    data_table.column("is_printed", "Status", sortable: false),
  ]
  live table = data_table.table(@listings, listing => listing.id, @columns)

  <title>"Issues"</title>
  <header>
    <hgroup>
      <h1>"Issues"</h1>
      <p>"Choose an issue's puzzles, put them in order and print its pages."</p>
    </hgroup>
    <form
      class="number-form"
      on.submit={
        id = await Server.issues.start(form)
        router.push("/issues/{id}")
      }
    >
      <Field label="Number" name="number" inputmode="numeric" required autocomplete="off"/>
      <button class="primary"><Icon name={icons.plus}/>"Start an issue"</button>
    </form>
  </header>
  <data_table.Table table={@table} label="Issues" empty="No issue has been started yet.">
    view cell(listing, field) { <ListingCell listing={listing} field={field}/> }
  </data_table.Table>
  if not @listings.is_empty() { <data_table.Footer table={@table}/> }
}

view ListingCell(listing: Listing, field: Text) {
  match field {
    "issue" => <a class="row-link" href="/issues/{listing.id}">"Issue {listing.number}"</a>
    "puzzle_count" => "{listing.puzzle_count}"
    else => <PressBadge is_printed={listing.is_printed}/>
  }
}
