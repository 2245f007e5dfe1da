// Goes through a solution one step at a time.
import icons { Icon }
import ../../share/board { Board, LineId }
import ../../share/grading
import ../../share/house_rules { HouseRules }
import ../../share/picture { Picture }
import ../../share/solver { Attempt, Step, replay }
import ./grid { BoardGrid }
import ./reasoning { Reasoning, principle }
import ./toolbar { Tool }

// The children go in the side panel.
pub view Walkthrough(picture: Picture, attempt: Attempt, rules: HouseRules, children: view()) {
  // Position 0 is the empty grid, and the one after the last step is the outcome.
  var position: Int = attempt.steps.size + 1
  live is_outcome = @position > attempt.steps.size
  live taken = attempt.steps[..min(@position, attempt.steps.size)].map(step => step)
  live current = if @is_outcome { none } else { @taken.last() }
  live board = replay(attempt.board.clues, @taken)
  live caption = caption_for(attempt, @position)

  task show_new_outcome {
    restart on attempt.steps

    @position = attempt.steps.size + 1
  }

  <div class="workbench">
    <div class="stack">
      <Player position={edit @position} end={attempt.steps.size + 1} caption={@caption}/>
      <BoardGrid
        board={@board}
        step={@current}
        intended={if @is_outcome { some(copy picture) } else { none }}
        label={@caption}
      />
      if @is_outcome and not @board.is_settled() {
        <small class="muted legend">
          "Tinted squares are still open. A dot marks one that's filled in the picture."
        </small>
      }
    </div>
    <aside class="stack">
      if @current is some(step) {
        <StepCard
          step={step}
          before={replay(attempt.board.clues, @taken[..@taken.size - 1])}
          points={rules.points(step.deduction)}
          total={grading.score(@taken, rules)}
        />
      }
      children()
    </aside>
  </div>
}

fn caption_for(attempt: Attempt, position: Int) -> Text {
  if position == 0 { return "The empty grid" }
  if position <= attempt.steps.size { return "Step {position} of {attempt.steps.size}" }
  steps = attempt.steps.size.with_noun("step", "steps")
  if attempt.board.is_settled() { "Solved in {steps}" } else { "Where it got stuck" }
}

view Player(edit position: Int, end: Int, caption: Str) {
  var is_playing = false

  task play {
    run while @is_playing

    if @position >= end { @position = 0 }
    while @position < end {
      await sleep(600ms)
      @position += 1
    }

    @is_playing = false
  }

  fn go_to(next: Int) {
    @is_playing = false
    @position = next.clamp(0, end)
  }

  <div class="player">
    <button class="play" on.click={@is_playing = not @is_playing}>
      if @is_playing {
        <Icon name={icons.pause}/> "Pause"
      } else {
        <Icon name={icons.play}/> "Play"
      }
    </button>
    <Tool label="Previous step" disabled={@position == 0} on.click={go_to(@position - 1)}>
      <Icon name={icons.chevron_left}/>
    </Tool>
    <Tool label="Next step" disabled={@position >= end} on.click={go_to(@position + 1)}>
      <Icon name={icons.chevron_right}/>
    </Tool>
    <input
      type="range"
      aria-label="Step to show"
      aria-valuetext={caption}
      min="0"
      max={end}
      value={@position}
      on.input={go_to(value)}
    />
    <span class="caption">{caption}</span>
  </div>
}

view StepCard(step: Step, before: Board, points: Int, total: Int) {
  <div class="card stack step">
    <div>
      <h2>"{line_name(step.line)}: {step.deduction.title}"</h2>
      <small class="muted">"Adds {points.with_noun("point", "points")}, for {total} so far"</small>
    </div>
    <p>{principle(step.deduction)}</p>
    <Reasoning
      deduction={step.deduction}
      clue={before.clue(step.line)}
      before={before.line(step.line)}
    />
  </div>
}

fn line_name(line: LineId) -> Text {
  match line {
    :row(y) => "Row {y + 1}"
    :column(x) => "Column {x + 1}"
  }
}
