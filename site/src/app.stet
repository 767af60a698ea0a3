// The page: the mazes to choose from, the dish, and the figures and the notebook beside it.
import icons { Icon }
import widgets/tabs
import widgets/tooltips
import ./lab
import ./mazes/layout { Layout, question }
import ./page/controls { Controls }
import ./page/keys
import ./page/magnifier { Magnifier }
import ./page/figures { Figures }
import ./page/notebook { Notebook }
import ./page/settings { Settings }
import ./page/stage { Stage }
import ./tour

view Page() {
  <main class="dark lab" on.keydown={keys.press(event)}>
    <header>
      <h1>"Eating the Way Forward"</h1>
      <p>
        "The maze is filled evenly, so there's no slope to follow until the cells eat one. "
        "More seeps back from a long passage than from a short dead end, and that's all they go by. "
        "Draw on the dish at any time."
      </p>
    </header>
    <div class="bench">
      <tabs.Tabs
        id="mazes"
        aria-label="Mazes"
        items={Layout.all}
        selected={lab.layout}
        on.select={lab.choose(value)}
      >
        view label(layout) { {layout.title} }
      </tabs.Tabs>
      <tabs.Panel id="mazes">
        <Question/>
        <Stage/>
        <Controls/>
      </tabs.Panel>
      <Settings/>
    </div>
    <aside><Figures/><Magnifier/></aside>
    <Notebook/>
    <tooltips.Tooltips/>
  </main>
}

view Question() {
  <div class="question">
    <p>{question(lab.layout)}</p>
    <button class="ghost small" on.click={lab.start_over()}>
      <Icon name={if lab.layout.is_random { icons.shuffle } else { icons.eraser }}/>
      if lab.layout.is_random { "Another maze" } else { "Start over" }
    </button>
  </div>
}
