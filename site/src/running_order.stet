// An issue's puzzles in their order, and how hard they are.
import icons { Icon }
import ../../share/house_rules { max_stars }
import ../../src/issues { Contents, Item }
import ./badges { GradeLine, Rating, Thumbnail }

pub view RunningOrder(id: Text, contents: Contents) {
  <ul class="running-order" aria-label="Puzzles">
    for at, item in contents.items {
      <li>
        <ItemRow item={item} number={at + 1}><TakeOutButton id={id} item={item}/></ItemRow>
      </li>
    }
  </ul>
}

view ItemRow(item: Item, number: Int, children: view()) {
  live picture = item.design.picture

  <div class="item">
    <b class="place">"{number} "</b>
    <span class="mount"><Thumbnail picture={@picture}/></span>
    <div class="about">
      <span>
        <a href="/puzzles/{item.id}" draggable="false">{item.design.title}</a>
        <small class="muted">
          " {@picture.width} × {@picture.height}, by " <bdi>{item.author}</bdi> " "
        </small>
      </span>
      <GradeLine grade={item.grade}/>
    </div>
    children()
  </div>
}

view TakeOutButton(id: Text, item: Item) {
  <button
    class="ghost icon"
    aria-label="Take out {item.design.title}"
    on.click={await Server.issues.take_out(id, item.id)}
  >
    <Icon name={icons.x}/>
  </button>
}

// How many of the puzzles have each number of stars.
pub view StarCounts(items: [Item]) {
  live stuck_count = items.count(item => item.grade is :stuck(_))

  <ul class="star-counts" aria-label="Puzzles with each number of stars">
    for stars in 1..=max_stars {
      count = items.count(item => item.grade is :solved(_, earned) and earned == stars)
      <li><Rating stars={stars}/><b>" {count}"</b></li>
    }
    if @stuck_count > 0 { <li class="danger">"Stuck"<b>" {@stuck_count}"</b></li> }
  </ul>
}
