import widgets/tooltips
import ./state/document
import ./state/playback
import ./views/paper { Paper }
import ./views/timeline { Timeline }
import ./views/top_bar { TopBar }
import ./views/transport { Transport }

view Page() {
  <div class="app">
    <TopBar/>
    <main class="desk">
      <div class="easel">
        <div class="frame">
          <Paper id="board" marks={document.lesson.board_at(playback.playhead)}/>
        </div>
      </div>
      <div class="deck"><Transport/><Timeline/></div>
    </main>
    <tooltips.Tooltips/>
  </div>
}
