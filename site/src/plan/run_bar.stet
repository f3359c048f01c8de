// The whole print run as one bar, with the sum that it stands for.
import ../book
import ../rules/division { committed, copies_by_hand }
import ../rules/issue { Issue }
import ./plan

data Part { key name: Literal, label: Literal, copies: Int }

fn parts_of(issue: Issue, spoken_for: Int, by_hand: Int) -> List<Part> {
  (subscriptions, reserved) = (issue.edition.subscriptions, issue.edition.reserved)
  promised = spoken_for - subscriptions - reserved - by_hand
  [
    Part { name: "subscriptions", label: "Subscriptions", copies: subscriptions },
    Part { name: "reserved", label: "Reserved", copies: reserved },
    Part { name: "by-hand", label: "Set by hand", copies: by_hand },
    Part { name: "promised", label: "Promised to shops", copies: promised },
    Part { name: "shared", label: "Shared by demand", copies: issue.sum_of_parts() - spoken_for },
  ]
}

pub view RunBar(issue: Issue) {
  live spoken_for = committed(book.ledger, issue.edition, plan.by_hand)
  live parts = parts_of(issue, @spoken_for, copies_by_hand(book.ledger, plan.by_hand))

  <div class="run">
    <div class="bar" aria-hidden="true">
      for part in @parts if part.copies > 0 {
        <div class={part.name} style.flex-grow="{part.copies}"></div>
      }
    </div>
    <dl>
      for part in @parts if part.name != "by-hand" or not plan.by_hand.is_empty() {
        <div class={part.name}><dt>{part.label}</dt><dd>{part.copies.with_commas()}</dd></div>
      }
      <div class="total"><dt>"Printed"</dt><dd>{issue.sum_of_parts().with_commas()}</dd></div>
    </dl>
  </div>
}
