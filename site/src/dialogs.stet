// How to play, and how the winter went.
import fields
import extra/data_table { column }
import widgets/dialog { AlertDialog, Dialog }
import widgets/shortcuts
import ./keys
import ./play/chart
import ./rules/bests { Score }
import ./rules/cargo { port_count }
import ./session
import ./words

pub view Dialogs() {
  if session.game.is_over() { <Reckoning/> } else if session.is_reading { <Help/> }
}

view Reckoning() {
  live number = session.game.winter.number
  live best = words.of_best(
    session.bests.by_winter.get(@number),
    was_piloted: session.was_piloted,
    has_failed_to_save: session.has_failed_to_save,
  )

  <AlertDialog aria-label="The winter is over" on.close={session.begin_winter(@number + 1)}>
    <h2>"Winter {@number} is over"</h2>
    <p class="reckoning">{words.reckoning(session.game)}</p>
    <p class="best">{@best}</p>
    <footer>
      <button on.click={session.begin_winter(@number)}>"Play this winter again"</button>
      <button class="primary" autofocus on.click={session.begin_winter(@number + 1)}>
        "Begin the next winter"
      </button>
    </footer>
    <DarkTimes/>
  </AlertDialog>
}

data DarkTime { town: Text, minutes: Int }
DarkTime is fields.Fields

view DarkTimes() {
  live rows = List.filled_by(port_count, port => DarkTime {
    town: chart.harbors[port].name,
    minutes: session.game.stores[port].dark,
  })

  live columns = [column("town", "Town"), column("minutes", "Dark for", numeric: true)]
  live table = data_table.table(@rows, row => row.town, @columns)

  <data_table.Table table={@table} class="dark-times" label="Dark time" cards={false}>
    view cell(row, field) {
      if field == "town" { {row.town} } else { {words.span(row.minutes)} }
    }
  </data_table.Table>
}

data Best { winter: Int, score: Score }
Best is fields.Fields

view Bests() {
  live rows = session.bests.by_winter
    .map((winter, score) => Best { winter, score })
    .sorted_by(row => row.winter)
  live columns = [
    column("winter", "Winter", sortable: false, width: 116),
    column("score.dark", "Dark for", sortable: false, width: 88),
    column("score.crates", "Crates", sortable: false, width: 56),
    column("score.finish", "Took", sortable: false, width: 68),
  ]
  live table = data_table.table(@rows, row => "{row.winter}", @columns, is_paged: false)

  <h3>"Your best winters"</h3>
  <data_table.Table table={@table} class="bests" label="Your best winters" cards={false}>
    view cell(row, field) {
      match field {
        "winter" => <button class="small" on.click={session.begin_winter(row.winter)}>
          "Start winter {row.winter}"
        </button>
        "score.dark" => "{words.span(row.score.dark)}"
        "score.crates" => "{row.score.crates}"
        else => "{words.span(row.score.finish)}"
      }
    }
  </data_table.Table>
}

view Help() {
  <Dialog aria-label="How to play" on.close={session.set_reading(false)}>
    <h2 tabindex="-1" autofocus>"Keep the towns' lamps burning for eight days"</h2>
    if session.bests.by_winter.size > 0 { <Bests/> }
    <p>
      <b>"Each town's name shows its hours of stores."</b>
      " Every crate that lands there adds 12, and with none left it's dark until more come. A warning sign means 12 hours or less, with no landing planned in time. Point at a name, or tap its hours, to hear more."
    </p>
    <p>
      <b>"Put a port first"</b>
      " by the button that then shows at its name. Empty freighters at the Outer Quay load its crates before any others, until there are no more."
    </p>
    <p>
      <b>"One freighter changes her cargo"</b>
      " if no ship has that port's crates when you put it first. The strongest that's loaded at the Outer Quay puts hers back and takes those, but never one whose town is dark or in danger, or whose landing is planned. Clearing the mark changes nothing back."
    </p>
    <p>
      <b>"Drag from an icebreaker"</b>
      " to draw its lane, or from the ring at a lane's end to draw on. A click on a port or on the ice sends the chosen breaker there, even through a ring. Rubble ridges slow it down."
    </p>
    <p>
      <b>"Captains decide for themselves."</b>
      " A freighter flies the first letter of her port, and sails only if the whole way there, or to a port along it, will stay open. A port's name is lit while a ship is waiting to get there."
    </p>
    <p>
      <b>"Gather the weak hulls."</b>
      " Yellow ships have to keep close behind, so sweep past them before you enter the ice. Blue ones can use a channel for hours. In a cold spell, convoys get short."
    </p>
    <p>
      <b>"A lane is a promise."</b>
      " Once a captain is counting on it, it can't be taken back, and a drag from the breaker goes straight on from the part that it keeps. To sit and watch, press a breaker's wheel, and a pilot will steer it, favoring towns that are dark or in danger."
    </p>
    <p>
      <b>"A breaker that stops in the ice blocks its channel."</b>
      " Others wait or go around until you move it. So it only stops there once the ships that are due have gone by, even if it's recalled, and never where another breaker will lie."
    </p>
    <p>
      <b>"The least dark time is best,"</b>
      " then the most crates, then the earliest finish. This browser keeps each winter's best, unless a pilot gave a lane in it, and lists them here to start again. A winter always starts the same way, and each has leaner stores until the seventh."
    </p>
    <shortcuts.Sheet commands={keys.commands}/>
    <p>
      "The arrow keys move the view, + and − zoom it, and 0 shows the whole gulf. Tab goes from port to port, and hails each."
    </p>
    <button class="primary" on.click={session.set_reading(false)}>"Back to the ice"</button>
  </Dialog>
}
