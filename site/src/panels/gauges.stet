// The load's height and what each axle carries, beside the most that the route allows.
import icons { Icon }
import ../game
import ../rules/scales { Axle }
import ../rules/units { Unit }
import ../unit_choice
import ../words { meters, weight, with_unit }

// A bar has reached its limit when it's this full, which leaves room to show going over.
const percent_at_limit = 80

pub view Gauges() {
  live height = game.load.height()

  <section class="panel" aria-label="Scales">
    <header>
      <h2>"Scales"</h2>
      <UnitSwitch/>
      <span class="muted">
        "Total " <strong class="total">{weight(game.load.total_kg(), unit_choice.unit)}</strong>
      </span>
    </header>
    if game.route.lowest_bridge() is some(lowest) {
      <Gauge
        label="Height"
        amount={@height}
        limit={lowest}
        amount_text={meters(@height)}
        limit_text={meters(lowest)}
      />
    }
    <div class="in-panel"><AxleGauges/></div>
  </section>
}

view UnitSwitch() {
  <div class="segmented" role="group" aria-label="Weights in">
    for unit in Unit.all {
      <button aria-pressed={unit == unit_choice.unit} on.click={unit_choice.choose(unit)}>
        {unit.name}
      </button>
    }
  </div>
}

// On a phone the panel is a screen away from the picture, so the axles are shown here instead.
pub view AxleStrip() {
  <section class="strip in-{unit_choice.unit.name}" aria-label="Axles"><AxleGauges/></section>
}

view AxleGauges() {
  live weights = game.load.axle_weights()
  live figures = unit_choice.unit.axle_figures(@weights, game.route.limits)

  for axle in Axle.all {
    (amount, limit) = (@weights.on(axle), game.route.limits.on(axle))
    <Gauge
      label={axle.label}
      amount={amount}
      limit={limit}
      amount_text={with_unit(@figures.on(axle), unit_choice.unit)}
      limit_text={unit_choice.unit.figure(limit).with_commas()}
    />
  }
}

view Gauge(label: Str, amount: Int, limit: Int, amount_text: Str, limit_text: Str) {
  live is_over = amount > limit

  <div class="gauge" class.over={@is_over}>
    <span class="name">{label}</span>
    <span class="reading">
      <strong>{amount_text}</strong><small class="muted">" of {limit_text}"</small>
    </span>
    <span class="verdict" role="img" aria-label={if @is_over { "Too much" } else { "Fine" }}>
      <Icon name={if @is_over { icons.triangle_alert } else { icons.check }}/>
    </span>
    <span class="bar" aria-hidden="true">
      <span class="fill" style.width="{min(100, amount * percent_at_limit / limit)}%"></span>
      <span class="mark" style.left="{percent_at_limit}%"></span>
    </span>
  </div>
}
