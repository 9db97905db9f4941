import widgets/tabs
import widgets/toasts
import widgets/tooltips
import ./state/asking
import ./state/editor
import ./views/question_list { QuestionDialog }
import ./views/record_board { RecordBoard }
import ./views/record_panel { RecordPanel }
import ./views/tidy_board { TidyBoard }
import ./views/tidy_panel { TidyPanel }
import ./views/timeline { Timeline }
import ./views/toolbox { Toolbox }
import ./views/top_bar { TopBar }
import ./views/transport { Transport }

view Page() {
  <div class="app">
    <TopBar/>
    <Desk/>
    <aside class="side">
      <tabs.Panel id="stages" class="panel">
        match editor.stage {
          :record => <RecordPanel/>
          :tidy => <TidyPanel/>
        }
      </tabs.Panel>
    </aside>
    if asking.draft is some(draft) { <QuestionDialog key={draft.at} draft={draft}/> }
    <toasts.ToastList/>
    <tooltips.Tooltips/>
  </div>
}

view Desk() {
  is_recording = editor.stage == :record

  <main class="desk">
    <div class="easel">
      <div class="frame">
        if is_recording { <RecordBoard/> } else { <TidyBoard/> }
      </div>
    </div>
    <div class="deck">
      if is_recording { <Toolbox/> } else { <Transport/> }
      <Timeline is_recording={is_recording}/>
    </div>
  </main>
}
