// An issue's puzzle pages and answer pages, ready to print on A4.
import icons { Icon }
import ../../src/pages { Answer, Heading, Teaser }
import ./badges { StarRow }
import ./layout { Shell }
import ./page_plan { Space, page_sizes }
import ./print_grid { AnswerGrid, EmptyGrid }

view PuzzlePagesScreen(id: Text) at "/issues/{id}/puzzles" in Shell {
  live part = await Server.pages.puzzles(id)
  live sizes = page_sizes(@part.teasers.map(teaser => Space.for_puzzle(teaser.clues)))

  <Printout id={id} heading={@part.heading} name="Puzzles" page_count={@sizes.size}>
    view page(at) {
      first = @sizes[..at].sum()
      for teaser in @part.teasers[first..first + @sizes[at]] { <TeaserFigure teaser={teaser}/> }
    }
  </Printout>
}

view TeaserFigure(teaser: Teaser) {
  live clues = teaser.clues

  <figure class="in-{Space.for_puzzle(@clues).name}">
    <figcaption>
      <b class="numeral">"{teaser.number} "</b>
      <span class="credit">"By " <bdi>{teaser.author}</bdi> " "</span>
      <span class="facts">
        "{@clues.columns.size} × {@clues.rows.size} "
        if teaser.stars is some(stars) {
          <StarRow stars={stars}/>
        } else {
          <b>"Stuck"</b>
        }
      </span>
    </figcaption>
    <EmptyGrid clues={@clues}/>
  </figure>
}

const answers_per_page = 12

view AnswerPagesScreen(id: Text) at "/issues/{id}/answers" in Shell {
  live part = await Server.pages.answers(id)
  live count = @part.answers.size

  <Printout
    id={id}
    heading={@part.heading}
    name="Answers"
    page_count={max(1, @count.ceil_div(answers_per_page))}
  >
    view page(at) {
      for answer in @part.answers[at * answers_per_page..min((at + 1) * answers_per_page, @count)] {
        <AnswerFigure answer={answer}/>
      }
    }
  </Printout>
}

view AnswerFigure(answer: Answer) {
  <figure class="in-twelfth">
    <figcaption>
      <b class="numeral">"{answer.number} "</b>
      <span class="credit">
        <bdi class="title">"{answer.title} "</bdi>
        "By " <bdi class.long-name={answer.author.char_count() > 50}>{answer.author}</bdi>
      </span>
    </figcaption>
    <AnswerGrid picture={answer.picture} label={answer.title}/>
  </figure>
}

view Printout(id: Text, heading: Heading, name: Str, page_count: Int, page: view(Int)) {
  <title>"Issue {heading.issue}: {name}"</title>
  <div class="row controls">
    <a class="button ghost" href="/issues/{id}"><Icon name={icons.arrow_left}/>"Back"</a>
    <button class="primary end" on.click={Window.print()}>
      <Icon name={icons.printer}/>"Print"
    </button>
  </div>
  <div class="printout">
    for at in 0..page_count {
      <article class="light sheet">
        <div class="masthead">
          <h1>"Issue {heading.issue} "</h1>
          if not heading.is_final { <b class="not-final">"Not final "</b> }
          <span class="part">{name}</span>
        </div>
        <div class="figures">page(at)</div>
        <p class="folio">"{at + 1} / {page_count}"</p>
      </article>
    }
  </div>
}
