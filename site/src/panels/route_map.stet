// The whole route at a glance, with the truck's place along it.
import icons { Icon }
import ../game
import ../rules/rig
import ../rules/route { Obstacle }
import ../words { meters }

pub view RouteMap() {
  <div class="route">
    <ol aria-label="The route">
      for i, obstacle in game.route.obstacles key i { <Stop obstacle={obstacle}/> }
    </ol>
    <span class="marker goal" aria-hidden="true"><Icon name={icons.flag}/></span>
    <span class="marker truck" aria-hidden="true" style.left="{percent_along(game.distance)}%">
      <Icon name={icons.truck}/>
    </span>
  </div>
}

fn percent_along(distance: Int) -> F64 {
  (100.0 * F64(distance) / F64(game.route.length)).round_to(1)
}

// The marker stands for the middle of the rig, so it's on a stop while the rig is going by it. The
// humps' labels are the widest, so they have the lower row to themselves.
view Stop(obstacle: Obstacle) {
  <li
    class.overhead={obstacle.hazard is not :hump(_)}
    class.passed={game.trip is some(trip) and trip.has_passed(obstacle)}
    class.failed={game.trip?.mishap?.obstacle == obstacle}
    style.left="{percent_along(obstacle.x - rig.front_x / 2)}%"
  >
    match obstacle.hazard {
      :bridge(clearance) => {
        <span class="sr-only">"Bridge "</span>
        {meters(clearance)}
      }
      :hump(height) => "Hump {height / 10} cm"
      :weighbridge => "Weigh"
    }
  </li>
}
