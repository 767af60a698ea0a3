// The notebook beside the dish.
import browser
import icons { Icon }
import ../lab
import ../notebook/sheet
import ./arrivals { Arrivals }
import ./records { Records }

live ticked = lab.notebook.ticked()

fn save_ticked() {
  Files.download(File([sheet.csv_of(@ticked)], "notebook.csv", type: "text/csv"))
}

pub view Notebook() {
  <section class="notebook" aria-label="Notebook">
    <header>
      <h2>"Notebook"</h2>
      <button class="ghost small" disabled={@ticked.is_empty()} on.click={save_ticked()}>
        <Icon name={icons.download}/>
        "Download"
      </button>
    </header>
    <Arrivals records={@ticked}/>
    <div class="shelf"><Records/></div>
  </section>
}
