// A label for each bundle, in Welsh first. They fit A4 sheets of 14, each 99.1 by 38.1 mm.
import ../book
import ../rules/issue { Edition }
import ../words
import ../rules/packing { Label, labels_for }
import ../rules/rounds { Round }

const labels_per_sheet = 14

pub view Labels(edition: Edition, rounds: List<Round>) {
  live labels = labels_for(edition, rounds)

  <div class="pages">
    for number, sheet in @labels.chunks(labels_per_sheet) key number {
      <ul class="page light" aria-label="Sheet {number + 1}">
        for i, label in sheet key i { <Sticker label={label} edition={edition}/> }
      </ul>
    }
  </div>
}

view Sticker(label: Label, edition: Edition) {
  <li>
    <div class="address">
      <p class="masthead">
        <span class="name">{book.paper.name}</span> " · {words.welsh_month(edition.month)}"
      </p>
      <p class="title">{label.title}</p>
      <p class="detail">{label.detail}</p>
      if label.is_for_sale {
        <p class="unsold"><span lang="cy">"Heb eu gwerthu"</span> " / Unsold"</p>
      }
    </div>
    <div class="count">
      <p class="place"><span class="name">{label.volunteer}</span> " {label.place}"</p>
      <p class="copies">"{label.copies}"</p>
      <p class="unit">
        <span lang="cy">"copi"</span> if label.copies == 1 { " / copy" } else { " / copies" }
      </p>
    </div>
  </li>
}
