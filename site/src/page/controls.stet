// The buttons under the picture.
import icons { Icon }
import ../experiment { crowd_size }
import ../lab
import ../tools { Tool }

table icon_of(tool: Tool) -> icons.Drawing {
  :wall      => icons.brick_wall
  :dig       => icons.shovel
  :reservoir => icons.droplet
  :pipette   => icons.pipette
  :follow    => icons.microscope
}

pub view Controls() {
  <div class="controls">
    <div class="segmented" role="group" aria-label="Tools">
      for tool in Tool.all {
        <button aria-pressed={lab.tool == tool} data-tip={tool.tip} on.click={lab.pick_up(tool)}>
          <Icon name={icon_of(tool)}/>
          <span>{tool.title}</span>
        </button>
      }
    </div>
    <div class="row">
      <span class="clock number" role="timer">
        "{lab.report.seconds / 60}:{(lab.report.seconds % 60).zero_pad(2)}"
      </span>
      <Toggle label="Pause" icon={icons.pause} is_on={lab.is_paused} on.press={lab.toggle_pause()}/>
      <Toggle
        label="Fast forward"
        icon={icons.fast_forward}
        is_on={lab.is_fast}
        on.press={lab.toggle_speed()}
      />
      if lab.report.cell_count() == 0 {
        <button class="primary main" on.click={lab.release()}>
          <Icon name={icons.play}/>
          "Release {crowd_size.with_commas()} cells"
        </button>
      } else {
        <button class="main" on.click={lab.refill()}>
          <Icon name={icons.rotate_ccw}/>"Refill the maze"
        </button>
      }
    </div>
  </div>
}

view Toggle(label: Str, icon: icons.Drawing, is_on: Bool, on.press) {
  <button
    class="ghost icon"
    aria-label={label}
    data-tip={label}
    aria-pressed={is_on}
    on.click={on.press()}
  >
    <Icon name={icon}/>
  </button>
}
