// A game in which the player folds a digger onto a trailer, and sees whether it gets down the road.
import widgets/dialog
import widgets/tabs
import ./game
import ./panels/coach { Coach }
import ./panels/gauges { AxleStrip, Gauges }
import ./panels/job_tag { JobTag }
import ./panels/levers { Levers }
import ./panels/toolbox { Toolbox }
import ./panels/top_bar { TopBar }
import ./picture/scene { Scene }
import ./sound
import ./speaker { Speaker, WebAudio }

with Speaker = WebAudio {}

// Every noise goes through `tone`, which says when one may be made.
claim never uses Speaker.play except [sound.tone]

view Page() {
  <main on.pointerup={sound.wake()} on.keydown={sound.wake()}>
    <TopBar/>
    <tabs.Panel id="jobs" aria-label="Job {game.job.number()}">
      <div class="stage">
        <div class="tagged"><JobTag/><Scene/></div>
        <AxleStrip/>
      </div>
      <Coach/>
      <div class="panels">
        <fieldset aria-label="Controls" disabled={game.is_on_road}>
          <Levers/>
          <Toolbox/>
        </fieldset>
        <Gauges/>
      </div>
    </tabs.Panel>
    <dialog.ConfirmDialog/>
  </main>
}
