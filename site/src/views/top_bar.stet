import icons { Icon }
import locale
import uploads
import widgets/menus
import widgets/tabs
import ../state/document
import ../state/editor
import ../state/keys
import ../state/opening
import ../state/stage { Stage }
import ../words { say }

pub view TopBar() {
  <header class="bar">
    <h1>
      <span class="logo"><Icon name={icons.pen_line}/></span>
      <span class="name">{say(:app_name)}</span>
    </h1>
    <input
      class="title"
      aria-label={say(:lesson_title)}
      placeholder={say(:untitled)}
      maxlength="120"
      value={document.shown_title}
      on.input={document.type_title(value)}
      on.change={document.finish_title()}
      on.blur={document.finish_title()}
    />
    <Commands/>
    // No tab is selected during a take, so that Tidy can be chosen too.
    <tabs.Tabs
      id="stages"
      class="stages"
      aria-label={say(:stages)}
      items={Stage.all.map(stage => some(stage))}
      selected={if document.has_take { none } else { some(editor.stage) }}
      on.select={if value is some(stage) { editor.go_to(stage) }}
    >
      view label(item) {
        if item is some(stage) { {say(:stage(stage))} }
      }
    </tabs.Tabs>
    if document.is_unreadable {
      <p class="alert warning" role="alert">{say(:unreadable)}</p>
    }
  </header>
}

view Commands() {
  <div class="commands">
    <button class="ghost" on.click={opening.start_blank()}>
      <Icon name={icons.file_plus}/><span class="name">{say(:new_lesson)}</span>
    </button>
    <uploads.FileButton
      class="ghost"
      accept=".html,text/html"
      multiple={false}
      on.files={for file in value { opening.open_replay(file) }}
    >
      <Icon name={icons.folder_open}/><span class="name">{say(:open_replay)}</span>
    </uploads.FileButton>
    <IconButton label={say(:undo)} disabled={not document.can_step(:back)} on.click={editor.undo()}>
      <Icon name={icons.undo_2}/>
    </IconButton>
    <IconButton
      label={say(:redo)}
      disabled={not document.can_step(:forward)}
      on.click={editor.redo()}
    >
      <Icon name={icons.redo_2}/>
    </IconButton>
    <menus.Menu class="ghost icon" aria-label={say(:more)}>
      view label() { <Icon name={icons.ellipsis}/> }
      <menus.MenuItem on.click={opening.open_sample()}>{say(:open_sample)}</menus.MenuItem>
      <menus.MenuItem on.click={keys.show_help(true)}>{say(:shortcuts)}</menus.MenuItem>
      <LanguageLink/>
    </menus.Menu>
  </div>
}

// Each language is a document of its own. A plain host goes by the file's name, and a server that
// chooses the language goes by `lang`.
view LanguageLink() {
  <menus.MenuLink
    rel="external"
    href={
      if locale.language() == "uk" { "./index.html?lang=en" } else { "./index.uk.html?lang=uk" }
    }
  >
    {say(:other_language)}
  </menus.MenuLink>
}

view IconButton(label: Str, children: view(), ...button) {
  <button class="ghost icon" aria-label={label} data-tip={label} ...>children()</button>
}
