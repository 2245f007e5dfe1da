// The first screen, which has the user's own puzzles.
import icons { Icon }
import extra/data_table/pagination { Pagination }
import widgets/relative_time { RelativeTime }
import ../../src/puzzles { Summary }
import ./badges { GradeLine, PrintedLine, StatusBadge, Thumbnail }
import ./layout { Shell }
import ./unsaved_drawings { UnsavedDrawingLinks }

view MyPuzzlesScreen(edit page: Int = 1) at "/" in Shell {
  live shelf = await Server.puzzles.mine(@page)

  <title>"My puzzles"</title>
  <header>
    <hgroup>
      <h1>"My puzzles"</h1>
      <p>"A draft is yours alone. The editors see a puzzle once you've sent it."</p>
    </hgroup>
    <a class="button primary" href="/new"><Icon name={icons.plus}/>"New puzzle"</a>
  </header>
  <UnsavedDrawingLinks/>
  if @shelf.puzzles.is_empty() {
    <div class="empty">
      <h2>"You haven't drawn a puzzle yet"</h2>
      <p>"Tick squares to make a small picture. Its clues and its grade appear as you draw."</p>
    </div>
  }
  <ul class="gallery">
    for summary in @shelf.puzzles { <PuzzleCard summary={summary}/> }
  </ul>
  if @shelf.page_count > 1 {
    <Pagination page={@shelf.page} page_count={@shelf.page_count} on.change={@page = value}/>
  }
}

view PuzzleCard(summary: Summary) {
  <li>
    <a class="card" href="/puzzles/{summary.id}">
      <div class="mount"><Thumbnail picture={summary.design.picture}/></div>
      <div class="caption">
        <h2>{summary.design.title}</h2>
        <StatusBadge status={summary.status}/>
        <p><GradeLine grade={summary.grade}/></p>
        if summary.printed_in is some(place) { <PrintedLine place={place}/> }
        <small class="muted">"Edited " <RelativeTime at={summary.edited_at} is_past={true}/></small>
      </div>
    </a>
  </li>
}
