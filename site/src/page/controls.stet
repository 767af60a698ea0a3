// The buttons under the picture.
import icons { Icon }
import ../lab
import ../tools { Tool }
import ./clock { clock }
import ./keys

table icon_of(tool: Tool) -> icons.Drawing {
  :wall      => icons.brick_wall
  :dig       => icons.shovel
  :reservoir => icons.droplet
  :pipette   => icons.pipette
  :follow    => icons.microscope
}

pub view Controls() {
  <div class="controls">
    <div class="tools">
      <div class="segmented" role="group" aria-label="Tools">
        for tool in Tool.all {
          <button
            aria-pressed={lab.tool == tool}
            data-tip={tool.tip}
            data-tip-keys={keys.key_for(tool)}
            on.click={lab.pick_up(tool)}
          >
            <Icon name={icon_of(tool)}/>
            <span>{tool.title}</span>
          </button>
        }
      </div>
      <button
        class="ghost icon"
        aria-label="Undo"
        data-tip="Undo the last stroke"
        data-tip-keys="Ctrl+Z or ⌘Z"
        disabled={not lab.history.can_undo()}
        on.click={lab.undo()}
      >
        <Icon name={icons.undo_2}/>
      </button>
    </div>
    <div class="row">
      <span class="clock number" role="timer">{clock(lab.report.seconds)}</span>
      <Toggle label="Pause" data-tip-keys="P" is_on={lab.is_paused} on.press={lab.toggle_pause()}>
        <Icon name={icons.pause}/>
      </Toggle>
      <Toggle
        label="Fast forward"
        data-tip-keys="F"
        is_on={lab.is_fast}
        on.press={lab.toggle_speed()}
      >
        <Icon name={icons.fast_forward}/>
      </Toggle>
      <Toggle label="Tour the mazes" is_on={lab.is_touring} on.press={lab.toggle_tour()}>
        <Icon name={icons.repeat}/>
      </Toggle>
      <MainButton/>
    </div>
  </div>
}

view Toggle(label: Str, is_on: Bool, children: view(), on.press, ...button) {
  <button
    class="ghost icon"
    aria-label={label}
    data-tip={label}
    aria-pressed={is_on}
    on.click={on.press()}
    ...
  >
    children()
  </button>
}

// It's one button for both jobs, so that it keeps the focus.
view MainButton() {
  live is_empty = lab.report.fates.cell_count() == 0

  <button class="main" class.primary={@is_empty} on.click={lab.release_or_refill()}>
    <Icon name={if @is_empty { icons.play } else { icons.rotate_ccw }}/>
    if @is_empty {
      "Release {lab.report.conditions.crowd.cells.with_commas()} cells"
    } else {
      "Refill the maze"
    }
  </button>
}
