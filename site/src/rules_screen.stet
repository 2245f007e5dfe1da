// The house rules, with an example of each deduction. For an editor, they're a form.
import editing { Draft }
import widgets/toasts
import ../../share/deductions { Deduction }
import ../../share/house_rules { HouseRules, Setting, max_stars }
import ../../src/account
import ../../src/house
import ./badges { Rating }
import ./layout { Field, Shell }
import ./reasoning { Reasoning, principle }

view RulesScreen() at "/rules" in Shell {
  live rules = await Server.house.rules()
  live is_editor = await Server.account.is_editor()

  <title>"House rules"</title>
  <hgroup>
    <h1>"House rules"</h1>
    <p>
      "The solver takes one step at a time, always by the allowed deduction with the fewest points. "
      "If that settles every square, the points add up to the puzzle's score."
    </p>
  </hgroup>
  if @is_editor {
    <RulesForm rules={@rules}/>
  } else {
    <div class="deductions">
      for deduction in Deduction.all {
        <DeductionCard deduction={deduction}>
          if @rules.allows(deduction) {
            <span class="badge success">
              "{@rules.points(deduction).with_noun("point", "points")} a step"
            </span>
          } else {
            <span class="badge danger">"Not allowed"</span>
          }
        </DeductionCard>
      }
    </div>
    <div class="card stack">
      <h2>"Stars"</h2>
      <StarScale points_per_star={@rules.points_per_star}/>
    </div>
  }
}

view RulesForm(rules: HouseRules) {
  var draft = Draft.of(rules)

  <form
    class="full-width"
    edits={edit @draft}
    key={1}
    on.submit={
      await Server.house.set_rules(form)
      toasts.show("The house rules are saved", kind: :success)
    }
  >
    <div class="deductions">
      <SettingCard deduction={:finished_line} setting={edit @draft.finished_line}/>
      <SettingCard deduction={:small_gap} setting={edit @draft.small_gap}/>
      <SettingCard deduction={:overlap} setting={edit @draft.overlap}/>
    </div>
    <div class="card stars-setting">
      <Field
        label="Points for each further star"
        type="number"
        value={edit @draft.points_per_star}
        required
      />
      <StarScale points_per_star={@draft.points_per_star.value() else rules.points_per_star}/>
    </div>
    <div class="row">
      <button class="primary">"Save the rules"</button>
      <span class="muted">
        "This regrades every puzzle that hasn't been accepted, and every issue that hasn't gone to press."
      </span>
    </div>
  </form>
}

view SettingCard(deduction: Deduction, edit setting: Draft<Setting>) {
  <DeductionCard deduction={deduction}>
    <label>
      <input
        type="checkbox"
        role="switch"
        aria-label="{deduction.title} allowed"
        checked={edit @setting.is_allowed}
      />
      "Allowed"
    </label>
    <div>
      <label class="points">
        "Points"
        <input
          type="number"
          aria-label="{deduction.title} points"
          value={edit @setting.points}
          required
        />
      </label>
    </div>
  </DeductionCard>
}

view DeductionCard(deduction: Deduction, children: view()) {
  <div class="card deduction">
    <h2>{deduction.title}</h2>
    <p>{principle(deduction)}</p>
    match deduction {
      :finished_line => <Reasoning
        deduction={deduction}
        clue={[2, 1]}
        before={[:open, :filled, :filled, :open, :open, :filled, :open, :open]}
      />
      :small_gap => <Reasoning
        deduction={deduction}
        clue={[3]}
        before={[:open, :open, :blank, :open, :open, :open, :open, :open]}
      />
      :overlap => <Reasoning deduction={deduction} clue={[5]} before={[:open; 8]}/>
    }
    <div class="setting">children()</div>
  </div>
}

view StarScale(points_per_star: Int) {
  <ol class="scale">
    for stars in 1..=max_stars {
      least = (stars - 1) * points_per_star
      <li>
        <Rating stars={stars}/>
        <small class="muted">
          if stars == max_stars {
            " {least} points or more"
          } else {
            " {least} to {least + points_per_star - 1} points"
          }
        </small>
      </li>
    }
  </ol>
}
