import icons { Icon }
import widgets/tabs
import ../state/document
import ../state/editor
import ../state/stage { Stage }
import ../words { say }

pub view TopBar() {
  <header class="bar">
    <h1>
      <span class="logo"><Icon name={icons.pen_line}/></span>
      <span class="name">{say(:app_name)}</span>
    </h1>
    <input
      class="title"
      aria-label={say(:lesson_title)}
      placeholder={say(:untitled)}
      maxlength="120"
      value={document.lesson.title}
      on.change={document.rename(value)}
    />
    <div class="commands">
      <button
        class="ghost icon"
        aria-label={say(:undo)}
        data-tip={say(:undo)}
        disabled={not document.can_undo}
        on.click={editor.undo()}
      >
        <Icon name={icons.undo_2}/>
      </button>
      <button
        class="ghost icon"
        aria-label={say(:redo)}
        data-tip={say(:redo)}
        disabled={not document.can_redo}
        on.click={editor.redo()}
      >
        <Icon name={icons.redo_2}/>
      </button>
    </div>
    <tabs.Tabs
      id="stages"
      class="stages"
      aria-label={say(:stages)}
      items={Stage.all}
      selected={editor.stage}
      on.select={editor.go_to(value)}
    >
      view label(stage) { {say(:stage(stage))} }
    </tabs.Tabs>
    if document.is_unreadable {
      <p class="alert warning" role="alert">{say(:unreadable)}</p>
    }
  </header>
}
