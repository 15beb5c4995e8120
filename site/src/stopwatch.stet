// A stopwatch for one step. It keeps only the moment that it was started, in the browser's storage,
// so it goes on while the phone is locked in a pocket, and through a reload or a sign-out.
import icons { Icon }
import json { Json }
import storage
import widgets/toasts
import ../../share/steps { Seconds }

data Watches { started: Map<Text, Moment> = Map() }

Watches is Json

live watches = storage.slot("stopwatches", Watches {}, area: :unsent)

pub fn is_running(id: Str) -> Bool { @watches.value.started.has(id) }

pub view Stopwatch(id: Str, step: Str, on.stop: Seconds) {
  live started = @watches.value.started.get(id)
  var now = Clock.now()

  task tick {
    run while @started is not none

    loop {
      @now = Clock.now()
      await sleep(100ms)
    }
  }

  fn start() {
    (key, moment) = (Text(id), Clock.now())
    @watches.change(it => it.started[key] = moment)
  }

  fn stop(since: Moment) {
    key = Text(id)
    @watches.change(it => { _ = it.started.swap_remove(key) })
    if Seconds.of(((Clock.now() - since).ms() + 500).floor_div(1_000)) is some(seconds) {
      on.stop(seconds)
    } else {
      toasts.show("That stopwatch ran for too long. Type the time instead.", kind: :warning)
    }
  }

  <button
    type="button"
    class="stopwatch"
    class.is-running={@started is not none}
    aria-label="{if @started is none { "Time" } else { "Stop timing" }} {step}"
    on.click={if @started is some(since) { stop(since) } else { start() }}
  >
    if @started is some(since) {
      <Icon name={icons.square}/>"{(F64(max(0, (@now - since).ms())) / 1_000.0).to_fixed(1)}"
    } else {
      <Icon name={icons.timer}/>"Time it"
    }
  </button>
}
