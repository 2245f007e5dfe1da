// A puzzle as the magazine's readers would get it, ready to print.
import icons { Icon }
import ../../share/board { Board }
import ../../share/clues { Clues }
import ../../share/grading { grade }
import ../../src/puzzles
import ./badges { GradeLine, Thumbnail }
import ./grid { BoardGrid }
import ./layout { Shell }
import ./openings { Opening }

view ProofScreen(id: Text, edit answer: Bool = false) at "/puzzles/{id}/proof" in Shell {
  live details = await Server.puzzles.one(id)
  live design = @details.design

  if @details.needs_opening {
    <Opening id={id}/>
    return
  }

  <title>"Proof of {@design.title}"</title>
  <div class="row controls">
    <a class="button ghost" href="/puzzles/{id}"><Icon name={icons.arrow_left}/>"Back"</a>
    <label class="end"><input type="checkbox" checked={edit @answer}/> "With its answer"</label>
    <button class="primary" on.click={Window.print()}><Icon name={icons.printer}/>"Print"</button>
  </div>
  <article class="stack light sheet">
    <div class="masthead">
      <hgroup>
        <h1>{@design.title}</h1>
        <p>"By {@details.author}"</p>
      </hgroup>
      <GradeLine grade={grade(@design.picture, @details.version.rules)}/>
    </div>
    <BoardGrid board={Board(Clues.of(@design.picture))} label="The empty grid"/>
    if @answer {
      <figure>
        <div class="answer"><Thumbnail picture={@design.picture}/></div>
        <figcaption>"Answer"</figcaption>
      </figure>
    }
  </article>
}
