import icons { Icon }
import widgets/dialog

import ./closing { Closing }
import ./counter { Counter, Receipt }
import ./gauges { Gauges, Speech }
import ./results { Results }
import ./session
import ./speaker
import ./stage { Stage }
import ./title { Title }

view Page() {
  // Escape's default would close the dialog that it has just opened.
  <main
    class="light"
    class.at-bar={session.is_at_bar and session.screen != :results}
    on.keydown.escape.prevent={if not event.repeat { session.pause() }}
  >
    <Stage/>
    match session.screen {
      :title => <Title/>
      :results => if session.cooking is :bar(day) {
        <Closing day={day}/>
      } else {
        <Results meal={session.meal}/>
      }
      :playing | :paused => {
        if session.cooking is :bar(day) {
          <Counter day={day}/>
        } else {
          <Gauges clock="Soup in"/>
        }
        if session.shown_plate is some(plate) { <Receipt plate={plate}/> } else { <Speech/> }
      }
    }
    if session.screen == :paused { <Pause/> }
    <div class="tools">
      if session.screen is :playing | :paused {
        <button class="icon" aria-label="Pause" on.click={session.pause()}>
          <Icon name={icons.pause}/>
        </button>
      }
      <button
        class="icon"
        aria-label="Sound"
        aria-pressed={not speaker.is_muted}
        on.click={speaker.toggle()}
      >
        <Icon name={if speaker.is_muted { icons.volume_x } else { icons.volume_2 }}/>
      </button>
    </div>
  </main>
}

view Pause() {
  // The Escape that opened this may still be held down.
  <dialog.Dialog
    class="pause"
    aria-label="Paused"
    on.keydown.escape={if event.repeat { event.prevent_default() }}
    on.close={session.resume()}
  >
    <h2>"Taking a breath"</h2>
    <button class="primary" autofocus on.click={session.resume()}>"Keep turning"</button>
    if session.is_at_bar {
      <button on.click={session.end_early()}>"Close for the day"</button>
      <button on.click={session.show_title()}>"Back to the first screen"</button>
      <small>"Going back drops the day, unscored."</small>
    } else {
      <button on.click={session.end_early()}>"Serve it as it is"</button>
      <button on.click={session.show_title()}>"Change dish"</button>
    }
  </dialog.Dialog>
}
