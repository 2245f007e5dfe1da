// An issue's puzzles in their order, and how hard they are.
import calls { Seen }
import icons { Icon }
import extra/sortable { Sortable }
import ../../share/house_rules { max_stars }
import ../../src/issue { Makeup }
import ../../src/issues { Contents, Item }
import ./badges { GradeLine, Rating, Thumbnail }

pub view RunningOrder(id: Text, contents: Contents) {
  // A move shows at once, so the next one goes on from it.
  live items = match Server.issues.move.pending_for(id) {
    some(call) =>
      after_move(contents.items, call.shown.value.puzzle_ids, call.puzzle_id, call.place)
    none => contents.items
  }

  live order = @items.map(item => item.id)

  // allow(unchecked-edit): A puzzle is dragged through the list as it's drawn at that moment.
  live shown = Seen.of(Makeup { ..contents.makeup, puzzle_ids: @order })

  <Sortable
    class="running-order"
    label="Puzzles"
    items={@items}
    id={item => item.id}
    name={item => item.design.title}
    on.move={Server.issues.move(id, @shown, value.id, value.to.index + 1)}
  >
    view row(item) {
      <ItemRow item={item} number={(@order.find(item.id) else 0) + 1}>
        <TakeOutButton id={id} item={item}/>
      </ItemRow>
    }
  </Sortable>
}

// The same, for an issue that has gone to press.
pub view FinalOrder(items: [Item]) {
  <ul class="list" aria-label="Puzzles">
    for at, item in items { <li><ItemRow item={item} number={at + 1}/></li> }
  </ul>
}

fn after_move(items: [Item], order_before: [Text], moved_id: Text, place: Int) -> List<Item> {
  var order = order_before.filter(puzzle_id => puzzle_id != moved_id)
  order.insert(place - 1, moved_id)
  items.sorted_by(item => order.find(item.id) else order.size)
}

pub view EasiestFirstButton(id: Text, makeup: Makeup) {
  live decision = calls.deciding_on(makeup)

  <button
    disabled={makeup.puzzle_ids.size < 2}
    on.click={await Server.issues.put_easiest_first(id, @decision.seen)}
  >
    <Icon name={icons.arrow_down_narrow_wide}/>"Easiest first"
  </button>
}

view ItemRow(item: Item, number: Int, children: view() = view() {}) {
  live picture = item.design.picture

  <div class="item">
    <b class="place">"{number} "</b>
    <span class="mount"><Thumbnail picture={@picture}/></span>
    <div class="about">
      <span>
        <a href="/puzzles/{item.id}" draggable="false">{item.design.title}</a>
        <small class="muted">
          " {@picture.width} × {@picture.height}, by " <bdi>{item.author}</bdi> " "
        </small>
      </span>
      <GradeLine grade={item.grade}/>
    </div>
    children()
  </div>
}

view TakeOutButton(id: Text, item: Item) {
  <button
    class="ghost icon"
    aria-label="Take out {item.design.title}"
    on.click={await Server.issues.take_out(id, item.id)}
  >
    <Icon name={icons.x}/>
  </button>
}

// How many of the puzzles have each number of stars.
pub view StarCounts(items: [Item]) {
  live stuck_count = items.count(item => item.grade is :stuck(_))

  <ul class="star-counts" aria-label="Puzzles with each number of stars">
    for stars in 1..=max_stars {
      count = items.count(item => item.grade is :solved(_, earned) and earned == stars)
      <li><Rating stars={stars}/><b>" {count}"</b></li>
    }
    if @stuck_count > 0 { <li class="danger">"Stuck"<b>" {@stuck_count}"</b></li> }
  </ul>
}
