// The whole print run as one bar, with the sum that it stands for.
import ../book
import ../rules/division { committed }
import ../rules/issue { Issue }

data Part { key name: Literal, label: Literal, copies: Int }

fn parts_of(issue: Issue, spoken_for: Int) -> List<Part> {
  (subscriptions, reserved) = (issue.edition.subscriptions, issue.edition.reserved)
  promised = spoken_for - subscriptions - reserved
  [
    Part { name: "subscriptions", label: "Subscriptions", copies: subscriptions },
    Part { name: "reserved", label: "Reserved", copies: reserved },
    Part { name: "promised", label: "Promised to shops", copies: promised },
    Part { name: "shared", label: "Shared by demand", copies: issue.delivered() - promised },
  ]
}

pub view RunBar(issue: Issue) {
  live parts = parts_of(issue, committed(book.ledger, issue.edition, Map()))

  <div class="run">
    <div class="bar" aria-hidden="true">
      for part in @parts if part.copies > 0 {
        <div class={part.name} style.flex-grow="{part.copies}"></div>
      }
    </div>
    <dl>
      for part in @parts {
        <div class={part.name}><dt>{part.label}</dt><dd>{part.copies.with_commas()}</dd></div>
      }
      <div class="total"><dt>"Printed"</dt><dd>{issue.sum_of_parts().with_commas()}</dd></div>
    </dl>
  </div>
}
