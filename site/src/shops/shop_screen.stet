// One shop: its sales, the demand that's read from them, and why it gets the bundle that it does.
import icons { Icon }
import router
import ../book
import ../frame { Frame }
import ../odds_strip { OddsLegend, OddsStrip }
import ../plan/plan
import ../rules/issue { ShopId }
import ../rules/ledger { Shop }
import ../rules/odds { Odds }
import ../words
import ./history { History }
import ./shop_dialog { ShopDialog }
import ./shops_screen { ShopSummary, summary_of }

pub view ShopScreen(id: ShopId) at "/shops/{id}" in Frame {
  if book.ledger.shops.get(id) is some(shop) {
    <ShopDetails id={id} shop={shop}/>
  } else {
    <title>"No such shop"</title>
    <p class="empty">"This shop isn't in the grid. " <a href="/shops">"See all the shops"</a></p>
  }
}

view ShopDetails(id: ShopId, shop: Shop) {
  var is_changing = false
  var is_removal_refused = false

  fn remove() {
    @is_removal_refused = book.ledger.has_account(id)
    if not @is_removal_refused { ask_to_remove(id, shop.title()) }
  }

  <title>"{shop.title()} · {book.paper.name}"</title>
  <header>
    <hgroup>
      <h1>{shop.title()}</h1>
      <p class="about">{about(shop)}</p>
    </hgroup>
    <div class="row">
      <button on.click={@is_changing = true}><Icon name={icons.pencil}/>"Change"</button>
      <button class="ghost" on.click={remove()}>
        <Icon name={icons.trash_2}/>"Remove"
      </button>
    </div>
  </header>
  if @is_removal_refused and book.ledger.has_account(id) {
    <p class="alert danger" role="alert">
      "This shop has charges, payments or write-offs in the accounts, so it can't be removed. "
      if shop.is_open {
        "To mark it as stopped, choose Change and untick “Still takes the paper”."
      } else {
        "It's marked as stopped, so it gets no more copies."
      }
    </p>
  }
  <Stats summary={summary_of(id)}/>
  <section class="card stack">
    <h2>"Sales, and the demand behind them"</h2>
    <History id={id}/>
  </section>
  if shop.is_open and plan.outcome is :divided(issue) {
    <NextBundle
      odds={plan.odds[id]}
      minimum={shop.minimum}
      copies={issue.bundle(id)}
      is_by_hand={plan.by_hand.has(id)}
    />
  }
  if @is_changing { <ShopDialog id={id} on.close={@is_changing = false}/> }
}

action ask_to_remove(id: ShopId, title: Text) {
  skip if running

  detail = "All its figures go too. To keep them, choose Change and untick “Still takes the paper”."
  if await book.confirm("Remove {title}?", "Remove shop", detail: detail) {
    if book.change(paper => paper.ledger.remove_shop(id)) { router.push("/shops") }
  }
}

fn about(shop: Shop) -> Text {
  if not shop.is_open { return "No longer takes the paper." }
  var facts = List<Text>()
  facts.push(
    if shop.volunteer.is_empty() { "Has no volunteer yet." } else { "On {shop.volunteer}'s round." }
  )
  if shop.minimum > 0 {
    facts.push("Promised at least {words.copies(shop.minimum)}.")
  }

  if shop.has_visitors { facts.push("Gets summer visitors.") }
  facts.join(" ")
}

view Stats(summary: ShopSummary) {
  if summary.usual is some(usual) and summary.summer is some(summer) {
    <dl class="stats">
      <div><dt>"Usual demand"</dt><dd>"{usual}"</dd></div>
      <div><dt>"In summer"</dt><dd>"{summer}"</dd></div>
      <div><dt>"Sold out"</dt><dd>"{summary.sellouts} of {summary.counts}"</dd></div>
    </dl>
    if summary.is_guess {
      <p class="alert warning">
        "This shop has sold out every time, so its demand is a rough guess. "
        "That will settle once some copies come back."
      </p>
    }
  } else {
    <p class="alert warning">
      "No returns have been counted here, so it's taken to be an average shop."
    </p>
  }
}

view NextBundle(odds: Odds, minimum: Size, copies: Size, is_by_hand: Bool) {
  <section class="card stack" style.--strip-height="6rem">
    <hgroup>
      <h2>"{words.copies(copies)} planned for {words.long_month(plan.edition.month)}"</h2>
      <p class="reason">
        if is_by_hand { "That's set by hand. " }
        if copies > 0 {
          "The chance that the last of them sells is {words.percent(odds.after(copies - 1))}. "
        }
        "The chance for one more would be {words.percent(odds.after(copies))}."
      </p>
    </hgroup>
    <OddsStrip
      odds={odds}
      minimum={minimum}
      copies={copies}
      slots={max(40, copies + 15)}
      is_by_hand={is_by_hand}
    />
    <div class="row">
      <OddsLegend has_by_hand={is_by_hand}/>
      <small class="muted end">"Each bar is a copy, as tall as its chance of selling."</small>
    </div>
  </section>
}
