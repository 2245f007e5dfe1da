// The tools that change a whole picture at once.
import icons { Icon }
import ../../share/picture { Picture, Side, max_side, min_side }

// The children go first among the buttons.
pub view Toolbar(picture: Picture, on.draw: Picture, children: view()) {
  // Typing 15 chooses 10 on the way, so a run of resizes all start from the picture before the
  // first.
  var uncut = copy picture

  fn resize(width: Side, height: Side) {
    if @uncut.resized(picture.width, picture.height) != picture { @uncut = picture }
    on.draw(@uncut.resized(width, height))
  }

  <div class="toolbar">
    <div class="size">
      <SideSelect label="Width" side={picture.width} on.pick={resize(value, picture.height)}/>
      "×"
      <SideSelect label="Height" side={picture.height} on.pick={resize(picture.width, value)}/>
    </div>
    <div>children()</div>
    <div>
      <Tool label="Move left" on.click={on.draw(picture.shifted(-1, 0))}>
        <Icon name={icons.arrow_left}/>
      </Tool>
      <Tool label="Move up" on.click={on.draw(picture.shifted(0, -1))}>
        <Icon name={icons.arrow_up}/>
      </Tool>
      <Tool label="Move down" on.click={on.draw(picture.shifted(0, 1))}>
        <Icon name={icons.arrow_down}/>
      </Tool>
      <Tool label="Move right" on.click={on.draw(picture.shifted(1, 0))}>
        <Icon name={icons.arrow_right}/>
      </Tool>
    </div>
    <div>
      <Tool label="Mirror" on.click={on.draw(picture.mirrored())}>
        <Icon name={icons.arrow_left_right}/>
      </Tool>
      <Tool label="Invert" on.click={on.draw(picture.inverted())}>
        <Icon name={icons.contrast}/>
      </Tool>
      <Tool label="Clear" on.click={on.draw(Picture.blank(picture.width, picture.height))}>
        <Icon name={icons.eraser}/>
      </Tool>
    </div>
  </div>
}

view SideSelect(label: Str, side: Side, on.pick: Side) {
  <select aria-label={label} value={side} on.change={on.pick(value)}>
    for choice in min_side..=max_side { <option value={choice}>"{choice}"</option> }
  </select>
}

// A button that shows only an icon.
pub view Tool(label: Literal, children: view(), ...button) {
  <button type="button" class="ghost icon" aria-label={label} data-tip={label} ...>
    children()
  </button>
}
