// The ports' names and the freighters' flags, which lie over the picture.
import icons { Icon }
import shading { Vec2, vec2 }
import ./hail
import ./helm
import ./play/chart
import ./play/fleet { breaker_count, roster }
import ./play/outlook
import ./rules/cargo { Harbor, Port, outer_quay }
import ./rules/grid
import ./scene/towns
import ./session
import ./words

pub view Labels() {
  live cell = 1 / helm.viewport.pixels(1)

  <div
    class="labels"
    class.distant={@cell < 7}
    style.--cell="{@cell}px"
    on.wheel.prevent={helm.turn_wheel(event)}
  >
    for harbor in 0..=outer_quay { <Nameboard harbor={harbor}/> }
    for id in breaker_count..roster.size {
      if session.poses[id].mooring is none {
        (x, y) = helm.viewport.pixel_of(masthead(id))
        <span class="pin" style.left="{x}px" style.top="{y}px"><Flag id={id}/></span>
      }
    }
  </div>
}

// A flag is astern of a ship at anchor, and off to one side in a convoy.
fn masthead(id: Int) -> Vec2 {
  pose = session.poses[id]
  pose.at + (pose.heading * -1.35).mix(vec2(pose.heading.y, -pose.heading.x) * 0.95, pose.way)
}

// A board lists the ships in its port, since they lie too close together to fly their own flags.
// It comes into view on Tab, and not on any focus, which would move it from under a click.
view Nameboard(harbor: Harbor) {
  live place = helm.viewport.pixel_of(board_place(harbor))
  live name = chart.harbors[harbor].name
  live is_awaited = session.game.is_awaited(harbor)
  live is_hailed = hail.harbor == harbor

  fn tab_to() {
    hail.tab_to_name(harbor)
    helm.bring_into_view(board_place(harbor))
  }

  <div
    class="pin board"
    class.hailed={@is_hailed}
    class.east={is_on_the_east_shore(harbor)}
    class.south={is_on_the_south_shore(harbor)}
    style.left="{@place.0}px"
    style.top="{@place.1}px"
    on.pointermove={hail.point_at_name(harbor, event)}
    on.pointerleave={hail.point_away_from_name(harbor, event)}
  >
    <button
      class="name"
      class.awaited={@is_awaited}
      aria-label="Send {roster[session.chosen].name} to {@name}"
      on.click={session.send_to(landing_place(harbor))}
      on.keyup={if event.key == "Tab" { tab_to() }}
      on.blur={hail.leave_name(harbor)}
    >
      if session.game.first == harbor { <span class="first"><Icon name={icons.flag}/>"1st"</span> }
      {@name}
    </button>
    if Port.of(harbor) is some(port) { <Hours port={port}/> }
    <div class="in-port">
      if @is_hailed and Port.of(harbor) is some(port) { <MarkButton port={port}/> }
      for id in breaker_count..roster.size {
        if session.poses[id].mooring?.port == harbor { <Flag id={id}/> }
      }
    </div>
  </div>
}

view Hours(port: Port) {
  live state = outlook.of_town(session.game, port)
  live left = words.stores_left(session.game, port)

  <button
    class="hours {@state.name}"
    tabindex="-1"
    aria-label="{chart.harbors[port].name}: {@left}{if @state == :in_danger { ", in danger" } else { "" }}"
    on.click={hail.tap_hours(port)}
  >
    match @state {
      :in_danger => <Icon name={icons.triangle_alert}/>
      :dark => <Icon name={icons.lightbulb_off}/>
      :lit | :stocked => {}
    }
    {@left}
  </button>
}

// It never takes the focus, since that would end the hail. A keyboard has M for it.
view MarkButton(port: Port) {
  live name = chart.harbors[port].name

  <p>
    <button
      class="mark"
      tabindex="-1"
      aria-keyshortcuts="M"
      disabled={not session.game.cargo.has_more_for(port)}
      on.mousedown={event.prevent_default()}
      on.click={session.toggle_first(port)}
    >
      if session.game.first == port {
        "Clear the mark"
      } else if session.game.cargo.has_more_for(port) {
        "Put {@name} first"
      } else {
        "None left to load"
      }
    </button>
  </p>
}

// A board stands behind its town, unless that's at the edge of the window or under the advice.
fn board_place(harbor: Harbor) -> Vec2 {
  (quay, shoreward) = (towns.quays[harbor], chart.harbors[harbor].shoreward)
  if harbor == outer_quay { return quay + vec2(0, -4.6) }
  if is_on_the_east_shore(harbor) { return quay + vec2(4.2, -2.8) }
  if shoreward.x > 0 { return quay + vec2(2.2, -2.8) }
  quay + (if is_on_the_south_shore(harbor) { vec2(5.4, 0.8) } else { shoreward * 3 })
}

fn is_on_the_east_shore(harbor: Harbor) -> Bool { towns.quays[harbor].x > 58 }
fn is_on_the_south_shore(harbor: Harbor) -> Bool { towns.quays[harbor].y > 33 }

// A breaker that's sent home need only go as far as open water.
fn landing_place(harbor: Harbor) -> Vec2 {
  grid.center(
    if harbor == outer_quay { fleet.home(session.chosen) } else { chart.harbors[harbor].cell }
  )
}

// The first letter of the harbor that a freighter is bound for. It's filled in while she waits.
view Flag(id: Int) {
  harbor = session.game.bound_for(id) else return

  <span class="flag hull-{roster[id].hull.name}" class.waiting={session.game.is_waiting(id)}>
    {chart.harbors[harbor].name.first_bytes(1)}
  </span>
}
