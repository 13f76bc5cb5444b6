// A row for each of the job's tools, with buttons for all that dragging can do.
import icons { Icon }
import ../game
import ../picture/attachment { Attachment }
import ../rules/placing
import ../rules/tools { Spot, Tool }
import ../unit_choice
import ../words { weight }

pub view Toolbox() {
  live tools = game.job.tools()

  <section class="panel" aria-label="Spare tools">
    <header>
      <h2>"Spare tools"</h2>
      <span class="muted">"{game.load.spots.size} of {@tools.size} aboard"</span>
    </header>
    for tool in @tools { <ToolRow tool={tool}/> }
  </section>
}

view ToolRow(tool: Tool) {
  live is_aboard = game.load.spots.has(tool)
  live is_upright = placing.spot_of(game.load, tool).is_upright
  live name = tool.label.lower_ascii()
  live verb = if @is_aboard { "Unload" } else { "Load" }

  fn slide(is_right: Bool) {
    game.stow(tool, placing.next_spot(game.load, tool, is_right))
  }

  <div class="tool-row">
    <svg viewBox="-50 -1000 2000 1100" aria-hidden="true">
      <g transform="scale(1 -1)">
        <Attachment
          tool={tool}
          spot={Spot { x: (1900 - tool.width(false)) / 2, y: (900 - tool.height(false)) / 2 }}
        />
      </g>
    </svg>
    <span>
      <strong>{tool.label}</strong><small class="muted">{weight(tool.kg, unit_choice.unit)}</small>
    </span>
    <button
      class="small icon"
      aria-label="Slide the {@name} left"
      disabled={not @is_aboard}
      on.click={slide(false)}
    >
      <Icon name={icons.arrow_left}/>
    </button>
    <button
      class="small icon"
      aria-label="Slide the {@name} right"
      disabled={not @is_aboard}
      on.click={slide(true)}
    >
      <Icon name={icons.arrow_right}/>
    </button>
    <button
      class="small icon"
      aria-label={if @is_upright { "Lay the {@name} down" } else { "Stand the {@name} up" }}
      disabled={not @is_aboard}
      on.click={game.stow(tool, placing.tipped_spot(game.load, tool))}
    >
      <Icon name={if @is_upright { icons.rotate_cw_square } else { icons.rotate_ccw_square }}/>
    </button>
    <button
      class="small"
      aria-label="{@verb} the {@name}"
      on.click={
        if @is_aboard {
          game.unload(tool)
        } else {
          game.stow(tool, placing.first_spot(game.load, tool))
        }
      }
    >
      {@verb}
    </button>
  </div>
}
