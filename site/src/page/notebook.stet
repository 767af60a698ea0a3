// The notebook beside the dish.
import ./records { Records }

pub view Notebook() {
  <section class="notebook" aria-label="Notebook">
    <header><h2>"Notebook"</h2></header>
    <div class="shelf"><Records/></div>
  </section>
}
