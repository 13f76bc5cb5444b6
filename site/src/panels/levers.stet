// A slider and two buttons for each lever, and the button that turns the digger round.
import browser
import icons { Icon }
import ../game
import ../rules/answer { Answer }
import ../rules/pose { Lever, Pose }
import ../show_me

// A player who's copying an answer can go from the top down, since the boom comes last. It can't
// come down until the arm is curled.
const slider_order: List<Lever> = [:drive, :bucket, :stick, :boom]

pub view Levers() {
  <section class="panel" aria-label="Digger">
    <header>
      <h2>"Digger"</h2>
      <button class="small" on.click={game.turn()}>
        <Icon name={icons.refresh_ccw}/>"Turn round"
      </button>
    </header>
    for lever in slider_order { <LeverRow lever={lever}/> }
  </section>
}

table direction(lever: Lever, is_up: Bool) -> Str {
  :drive | false => "left"
  :drive | true  => "right"
  :boom  | false => "down"
  :boom  | true  => "up"
  _      | false => "in"
  _      | true  => "out"
}

fn spoken(pose: Pose, lever: Lever) -> Text {
  if lever != :drive { return "{pose.degrees(lever).to_fixed(0)} degrees" }
  "{pose.drive} centimeters along the trailer"
}

view LeverRow(lever: Lever) {
  <div class="lever for-{lever.name}">
    <span class="name" aria-hidden="true">{lever.label}</span>
    <HoldButton lever={lever} is_up={false}/>
    <span class="track">
      if show_me.answer is some(answer) { <Mark lever={lever} answer={answer}/> }
      <Slider lever={lever}/>
    </span>
    <HoldButton lever={lever} is_up={true}/>
  </div>
}

// A step is less than a pixel on some sliders, so the mark turns green when the lever is on it.
view Mark(lever: Lever, answer: Answer) {
  live along = F64(answer.pose.setting(lever) - lever.least) / F64(lever.most - lever.least)

  <span class="rail">
    <span
      class="mark"
      class.matched={answer.is_on_mark(game.load.pose, lever)}
      role="img"
      aria-label="{lever.label} mark: {spoken(answer.pose, lever)}"
      style.left="{(100.0 * @along).round_to(2)}%"
    ></span>
  </span>
}

view Slider(lever: Lever) {
  var input: HTMLInputElement? = none
  var is_key_overruled = false

  // The page leaves a slider's value alone while it's held, so this puts it back by hand.
  task spring_back_when_refused {
    restart on game.refusals

    if @input is some(input) { input.value = "{game.aim_of(lever)}" }
    @is_key_overruled = true
  }

  // A key that's held down repeats, which would set the lever going again after a refusal.
  fn check_key(event: KeyEvent) {
    if not event.repeat { @is_key_overruled = false }
    if @is_key_overruled and event.key != "Tab" { event.prevent_default() }
  }

  <input
    type="range"
    aria-label={lever.label}
    aria-valuetext={spoken(game.load.pose, lever)}
    min={lever.least}
    max={lever.most}
    step={lever.slider_step()}
    value={game.aim_of(lever)}
    on.mount={@input = element}
    on.keydown={check_key(event)}
    on.input={game.aim(lever, value)}
  />
}

// A press moves the lever a little, and holding it keeps the lever going.
view HoldButton(lever: Lever, is_up: Bool) {
  var is_held = false
  live sign = if is_up { 1 } else { -1 }

  fn tap() {
    game.aim(lever, game.aim_of(lever) + @sign * lever.slider_step())
  }

  action hold() {
    restart if running

    tap()
    await sleep(300ms)
    @is_held = true
    game.carry_on(lever, (if is_up { lever.most } else { lever.least }) + @sign)
  }

  fn release() {
    hold.stop()
    if @is_held { game.halt(lever) }
    @is_held = false
  }

  task give_up_when_refused {
    restart on game.refusals

    hold.stop()
    @is_held = false
  }

  // A click from the keyboard comes with no pointer events, and has a count of 0.
  <button
    class="small"
    aria-label="{lever.label} {direction(lever, is_up)}"
    on.pointerdown={if event.button == 0 { hold() }}
    on.pointerup={release()}
    on.pointerleave={release()}
    on.pointercancel={release()}
    on.contextmenu={event.prevent_default()}
    on.click={if event.click_count == 0 { tap() }}
  >
    {direction(lever, is_up)}
  </button>
}
