// What goes on the label of each bundle.
import ./entry { Copies }
import ./issue { Edition, Issue }
import ./ledger { Ledger }
import ./rounds { Round, Stop, carried, rounds_of }

// `place` says where a bundle comes in its volunteer's round.
pub data Label {
  title: Text,
  detail: Text,
  volunteer: Text = "",
  place: Text = "",
  copies: Copies,
  is_for_sale: Bool = false,
}

spec fn is_label_of(label: Label, stop: Stop) -> Bool {
  label.is_for_sale
    and label.title == stop.shop.name
    and label.detail == stop.shop.village
    and label.copies == stop.copies
}

// Each bundle has a label with its own shop and count, however small it is.
spec fn has_all_labels(labels: [Label], round: Round) -> Bool {
  every stop in round.stops {
    stop.copies == 0 or any label in labels { is_label_of(label, stop) }
  }
}

// The subscriptions and the reserved copies get labels too, so the labels add up to all the parts.
pub fn labels_for(edition: Edition, rounds: [Round]) -> List<Label> {
  claim result.sum(label => label.copies)
    == carried(rounds) + edition.subscriptions + edition.reserved
  claim every label in result { label.copies > 0 }
  claim every round in rounds { has_all_labels(result, round) }

  var labels = List<Label>()
  for done, round in rounds {
    invariant labels.sum(label => label.copies) == carried(rounds[..done])
    invariant every earlier in rounds[..done] { has_all_labels(labels, earlier) }

    labels.append(labels_on(round))
  }

  labels.push(Label {
    title: "Tanysgrifiadau",
    detail: "Subscriptions",
    copies: edition.subscriptions,
  })

  labels.push(Label { title: "Wrth gefn", detail: "Reserved", copies: edition.reserved })
  labels.filter(label => label.copies > 0)
}

fn labels_on(round: Round) -> List<Label> {
  claim result.sum(label => label.copies) == carried([round])
  claim has_all_labels(result, round)

  var labels = List<Label>()
  bundles = round.bundles()
  for i, stop in bundles {
    invariant labels.size == i and every done in 0..i { is_label_of(labels[done], bundles[done]) }

    labels.push(Label {
      title: stop.shop.name,
      detail: stop.shop.village,
      volunteer: round.volunteer,
      place: "{i + 1}/{bundles.size}",
      copies: stop.copies,
      is_for_sale: true,
    })
  }

  labels
}

pub proof fn labels_add_up_to_the_parts(ledger: Ledger, issue: Issue) {
  require ledger.issues.get(issue.month()) == issue
  claim labels_for(issue.edition, rounds_of(ledger, issue)).sum(label => label.copies)
    == issue.sum_of_parts()
}
