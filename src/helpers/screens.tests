// Opening the page, and reading what it has drawn.
import test_tabs { BrowserTab, css }
import server/scenarios { TestClient }

pub fn screen_of(client: TestClient, id: Str) -> BrowserTab { client.open_tab("/requests/{id}") }

// Each drawn apartment's name, and its row and columns in the grid.
pub fn drawn_cells(tab: BrowserTab) -> List<Text> {
  tab.texts(css(".door strong")).map(label => {
    style = tab.attribute(css(".cell:has(.door)", showing: label), "style") else ""

    // The browser writes it as "grid-area: 1 / 3 / auto / 5;".
    numbers = style.replace(";", "").words().list().filter_map(word => word.to_int())
    "{label} row {numbers[0]}, columns {numbers[1] - 1} to {numbers[2] - 2}"
  })
}

// What the diagram says of each apartment that the request concerns.
pub fn drawn_marks(tab: BrowserTab) -> List<Text> {
  labels = tab.texts(css(".door:has(.mark) strong"))
  marks = tab.texts(css(".door .mark"))
  List.filled_by(labels.size, i => "{labels[i]}: {marks[i]}")
}

pub const box_labels: List<Text> = ["Below", "Above", "Beside", "All around"]

pub fn ticked(tab: BrowserTab) -> List<Text> { box_labels.filter(label => tab.is_checked(label)) }
