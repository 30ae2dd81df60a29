// The panels around the chart: the harbor log, the breakers, and a line of advice.
import icons { Icon }
import ./hail
import ./play/fleet { breaker_count, roster }
import ./play/winter
import ./rules/passage { Hull }
import ./rules/weather { centimeter }
import ./session { Speed }
import ./words

pub view Log() {
  // The clock shows tens of minutes, which is calmer to look at.
  live now = session.game.traffic.now / 10 * 10

  <section class="panel log" aria-label="Harbor log">
    <h1>"Follow the Icebreaker"</h1>
    <p class="winter">"Winter {session.game.winter.number}"</p>
    <p class="clock">
      <span>"Day {words.day_number(@now)} of {winter.days}"</span>
      <span>{words.clock(@now)}</span>
      <span>"−{session.game.traffic.ice.weather.cold_at(@now)} °C"</span>
    </p>
    <Crates/>
    <h2>"A new channel stays open for"</h2>
    <ul class="hulls">
      for hull in [Hull.light, Hull.medium, Hull.strong] {
        <li>
          <span class="swatch hull-{hull.name}"></span>
          <span>"{hull.name} hulls "<small>"{hull.limit / centimeter} cm"</small></span>
          <b>{words.stays_open(session.game.traffic.ice.weather.value, @now, hull)}</b>
        </li>
      }
    </ul>
  </section>
}

view Crates() {
  live cargo = session.game.cargo

  <div class="meter" aria-hidden="true">
    <span class="delivered" style.flex-grow="{@cargo.delivered()}"></span>
    <span class="aboard" style.flex-grow="{@cargo.aboard()}"></span>
    <span style.flex-grow="{@cargo.on_quays()}"></span>
  </div>
  <dl class="crates">
    <div><dt>"delivered"</dt><dd>"{@cargo.delivered()}"</dd></div>
    <div><dt>"aboard"</dt><dd>"{@cargo.aboard()}"</dd></div>
    <div><dt>"on quays"</dt><dd>"{@cargo.on_quays()}"</dd></div>
  </dl>
}

pub view Bridge() {
  <section class="panel bridge" aria-label="Icebreakers">
    for id in 0..breaker_count { <Breaker id={id}/> }
    <footer>
      <SpeedButton speed={:paused}><Icon name={icons.pause}/></SpeedButton>
      <SpeedButton speed={:steady}><Icon name={icons.play}/></SpeedButton>
      <SpeedButton speed={:fast}><Icon name={icons.fast_forward}/></SpeedButton>
      <button aria-label="How to play" data-tip="How to play" on.click={session.set_reading(true)}>
        <Icon name={icons.circle_question_mark}/>
      </button>
    </footer>
  </section>
}

view Breaker(id: Int) {
  live name = roster[id].name

  <div class="breaker breaker-{id}">
    <button
      class="choose"
      aria-label={@name}
      aria-pressed={session.chosen == id}
      on.click={session.choose(id)}
    >
      <b>{@name}</b>
      <small>{words.of_breaker(session.game, id)}</small>
    </button>
    <button
      aria-label="Recall {@name}"
      data-tip="Take back the part of the lane that no ship is counting on"
      disabled={not session.game.traffic.can_recall(id)}
      on.click={session.recall(id)}
    >
      <Icon name={icons.undo_2}/>
    </button>
    <button
      aria-label="Pilot for {@name}"
      data-tip="Let a pilot steer"
      aria-pressed={session.is_piloted[id]}
      on.click={session.toggle_pilot(id)}
    >
      <Icon name={icons.ship_wheel}/>
    </button>
  </div>
}

view SpeedButton(speed: Speed, children: view()) {
  <button
    aria-label={speed.label}
    data-tip={speed.label}
    aria-pressed={session.speed == speed}
    on.click={session.set_speed(speed)}
  >
    children()
  </button>
}

pub view Advice() {
  <p class="advice" role="status">{advice()}</p>
}

fn advice() -> Text {
  if session.draft is some(draft) { return words.of_draft(session.game, draft) }
  match hail.speaker() {
    some(:freighter(id)) => words.with_news(session.game, words.of_freighter(session.game, id))
    some(:harbor(harbor)) => words.with_news(session.game, words.of_harbor(session.game, harbor))
    none if session.has_played => words.news(session.game)
    none => words.to_a_watcher(session.game, session.is_piloted[0])
  }
}
