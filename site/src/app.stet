import widgets/toasts
import widgets/tooltips
import ./state/asking
import ./views/question_list { QuestionDialog }
import ./views/tidy_board { TidyBoard }
import ./views/tidy_panel { TidyPanel }
import ./views/timeline { Timeline }
import ./views/top_bar { TopBar }
import ./views/transport { Transport }

view Page() {
  <div class="app">
    <TopBar/>
    <main class="desk">
      <div class="easel"><div class="frame"><TidyBoard/></div></div>
      <div class="deck"><Transport/><Timeline/></div>
    </main>
    <aside class="side">
      <div class="panel"><TidyPanel/></div>
    </aside>
    if asking.draft is some(draft) { <QuestionDialog key={draft.at} draft={draft}/> }
    <toasts.ToastList/>
    <tooltips.Tooltips/>
  </div>
}
