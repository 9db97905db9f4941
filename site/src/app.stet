import site
import widgets/dialog
import widgets/tabs
import widgets/toasts
import widgets/tooltips
import ./state/asking
import ./state/document
import ./state/editor
import ./state/keys
import ./state/playback
import ./state/pointers
import ./views/help { HelpDialog }
import ./views/paper { Paper }
import ./views/question_list { QuestionDialog }
import ./views/record_board { RecordBoard }
import ./views/record_panel { RecordPanel }
import ./views/share_panel { SharePanel }
import ./views/take_panel { TakePanel }
import ./views/tidy_board { TidyBoard }
import ./views/tidy_panel { TidyPanel }
import ./views/timeline { Timeline }
import ./views/toolbox { Toolbox }
import ./views/top_bar { TopBar }
import ./views/transport { Transport }

const config = site.Config { base: "./" }

view Page() {
  <div class="app" class.is-recording={editor.desk == :record} on.keydown={keys.press(event)}>
    <TopBar/>
    <Desk/>
    <aside class="side">
      <tabs.Panel id="stages" class="panel">
        match editor.stage {
          :record => <RecordPanel/>
          :tidy => if document.splice is some(splice) {
            <TakePanel splice={splice}/>
          } else {
            <TidyPanel/>
          }
          :share => <SharePanel/>
        }
      </tabs.Panel>
    </aside>
    if asking.draft is some(draft) { <QuestionDialog key={draft.at} draft={draft}/> }
    if keys.shows_help { <HelpDialog/> }
    <dialog.ConfirmDialog/>
    <toasts.ToastList/>
    <tooltips.Tooltips/>
  </div>
}

view Desk() {
  <main class="desk">
    <div class="easel">
      <div class="frame" on.pointerdown={pointers.move_focus(event)}>
        match editor.desk {
          :record => <RecordBoard/>
          :tidy => <TidyBoard/>
          :share => <Paper id="board" marks={playback.board}/>
        }
      </div>
    </div>
    <div class="deck">
      if editor.desk == :record { <Toolbox/> } else { <Transport/> }
      <Timeline stage={editor.desk}/>
    </div>
  </main>
}
