import icons { Icon }
import widgets/dialog

pub view Help(on.close) {
  <dialog.Dialog aria-label="How to play" on.close={on.close()}>
    <h2>"How to play"</h2>
    <ol>
      <Step icon={icons.move_horizontal} title="Drive aboard.">
        "Drag the digger up the ramp. It can face either way."
      </Step>
      <Step icon={icons.arrow_down_to_line} title="Fold the arm.">
        "Drag the colored knobs, or use the sliders, until it's all under the dotted line."
      </Step>
      <Step icon={icons.puzzle} title="Tuck in the tools.">
        "Drag each one into a gap. Tap it to stand it up or lay it down."
      </Step>
      <Step icon={icons.weight} title="Watch the scales.">
        "Whatever you move shifts weight between the wheels. Red means too heavy."
      </Step>
      <Step icon={icons.truck} title="Go!">
        "Humps lift the load and make its tail dip, so leave a little room."
      </Step>
    </ol>
    <p>
      "Stuck? " <strong>"Show me"</strong>
      " draws a load to copy, for a silver star. Start over and do it by yourself for a gold one."
    </p>
    <button class="primary" on.click={on.close()}>"Let's play"</button>
  </dialog.Dialog>
}

view Step(icon: icons.Drawing, title: Str, children: view()) {
  <li>
    <span class="picture"><Icon name={icon}/></span>
    <span><strong>"{title} "</strong>children()</span>
  </li>
}
