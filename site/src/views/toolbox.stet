// The controls under the board while a lesson is being recorded.
import icons { Icon }
import ../rules/gesture { Tool }
import ../rules/stroke { Ink }
import ../rules/timing { clock_text }
import ../state/editor
import ../state/pointers
import ../state/recorder
import ../words { say }

pub view Toolbox() {
  <div class="toolbox">
    <button class="record" class.is-running={recorder.is_running} on.click={recorder.toggle()}>
      <span class="lamp"></span> {say(if recorder.is_running { :pause } else { :start_recording })}
    </button>
    <b class="clock" role="timer">{clock_text(recorder.time)}</b>
    <div class="tools" role="group" aria-label={say(:tools)}>
      for ink in Ink.all {
        <ToolButton tool={:pen(ink)} label={say(:ink(ink))}>
          if ink == :highlighter {
            <span class="highlighter"><Icon name={icons.highlighter}/></span>
          } else {
            <span class="swatch" style.background-color={ink.color}></span>
          }
        </ToolButton>
      }
      <ToolButton tool={:mover} label={say(:mover)}><Icon name={icons.move}/></ToolButton>
      <ToolButton tool={:eraser} label={say(:eraser)}><Icon name={icons.eraser}/></ToolButton>
    </div>
    <PalmProofButton disabled={recorder.board.is_empty()} on.press={recorder.wipe()}>
      {say(:wipe)}
    </PalmProofButton>
    <button on.click={editor.ask()}>{say(:ask)}</button>
  </div>
}

// For a press that loses writing. A palm mustn't give this the focus either, or the Space that's
// meant to pause would press it.
pub view PalmProofButton(children: view(), on.press, ...button) {
  <button
    on.pointerdown={if pointers.is_palm(event) { event.prevent_default() }}
    on.click={if not pointers.is_palm(event) { on.press() }}
    ...
  >
    children()
  </button>
}

view ToolButton(tool: Tool, label: Str, children: view()) {
  <button
    class="ghost icon tool"
    aria-label={label}
    data-tip={label}
    aria-pressed={recorder.tool == tool}
    on.click={recorder.choose_tool(tool)}
  >
    children()
  </button>
}
