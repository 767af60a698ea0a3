// The buttons that choose the conditions.
import icons { Icon }
import ../lab
import ../rules/conditions { Appetite, Conditions, Crowd, Spread }

live chosen = lab.report.conditions
live is_locked = lab.report.fates.cell_count() > 0

pub view Settings() {
  <div class="settings">
    <Setting title="Appetite">
      for appetite in Appetite.all {
        <Choice label={appetite.title} gives={Conditions { ..@chosen, appetite }}/>
      }
    </Setting>
    <Setting title="Spread">
      for spread in Spread.all {
        <Choice label={spread.title} gives={Conditions { ..@chosen, spread }}/>
      }
    </Setting>
    <Setting title="Crowd">
      for crowd in Crowd.all {
        <Choice label={crowd.cells.with_commas()} gives={Conditions { ..@chosen, crowd }}/>
      }
    </Setting>
    <p>
      <Icon name={if @is_locked { icons.lock } else { icons.lock_open }}/>
      if @is_locked {
        "Refill the maze to unlock the conditions."
      } else {
        "Choose the conditions for the next run."
      }
    </p>
  </div>
}

view Setting(title: Str, children: view()) {
  <div role="group" aria-label={title}>
    <span>{title}</span>
    <div class="segmented">children()</div>
  </div>
}

view Choice(label: Str, gives: Conditions) {
  <button
    class="small"
    aria-pressed={gives == @chosen}
    disabled={@is_locked}
    on.click={lab.set_conditions(gives)}
  >
    {label}
  </button>
}
