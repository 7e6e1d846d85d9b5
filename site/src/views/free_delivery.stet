// How close the basket is to free delivery, and the offer to close the gap.
import locale
import ../rules/basket { Basket, Charge, Terms, TopUp }
import ../rules/lines { Item, ShelfLife }
import ../rules/products { Money }
import ../state { money }

fn early_goods(order: Basket) -> Text {
  locale.list(order.lines.filter(line => line.early > 0).map(line => Text(line.name())))
}

fn advice(order: Basket, top_up: TopUp) -> Text {
  (fee, free_from) = (money(order.terms.fee), money(order.terms.free_from))
  if order.packs() == 0 { return "Delivery is free from {free_from}." }
  if order.early_cost() > 0 {
    return "Buying {money(order.early_cost())} of goods early saves the {fee} fee."
  }

  if order.delivery() == 0 {
    return "Delivery is already free, so nothing is brought forward."
  }

  gap = "You're {money(order.terms.free_from - order.goods())} short of free delivery"
  match top_up {
    :ready(topped) =>
      "{gap}. Adding {early_goods(topped)} for {money(topped.early_cost())} would get you there."
    :ask_about(_) =>
      "{gap}. Buying some food early would get you there, but its shelf life is a guess."
    :nothing =>
      "{gap}. Too little is both needed soon and known to keep, so nothing is brought forward."
  }
}

fn percent_of_goal(sum: Money, terms: Terms) -> F64 {
  if sum >= terms.free_from { return 100.0 }
  (F64(sum.units) * 100.0 / F64(terms.free_from.units)).round_to(1)
}

pub view FreeDelivery() {
  var is_editing = false

  order = state.order

  <section aria-label="Free delivery">
    <div class="meter" aria-hidden="true">
      <i class="forward" style.width="{percent_of_goal(order.goods(), order.terms)}%"></i>
      <i
        class="bought"
        style.width="{percent_of_goal(order.goods() - order.early_cost(), order.terms)}%"
      ></i>
    </div>
    <label>
      <input
        type="checkbox"
        role="switch"
        checked={state.brings_forward}
        on.change={state.set_brings_forward(checked)}
      />
      "Bring long-lasting goods forward"
    </label>
    <p id="advice" tabindex="-1">{advice(order, state.top_up)}</p>
    if state.top_up is :ask_about(foods) {
      for food in foods key food.product.key { <Question food={food}/> }
    }
    <button
      id="edit-terms"
      class="link"
      aria-expanded={@is_editing}
      on.click={@is_editing = not @is_editing}
    >
      "Change the delivery terms"
    </button>
    if @is_editing {
      <TermsForm
        terms={order.terms}
        on.done={
          @is_editing = false
          Window.focus("edit-terms")
        }
      />
    }
  </section>
}

view Question(food: Item) {
  var own: ShelfLife? = none

  // The question goes once it's answered, so the focus moves to the reworked offer.
  fn answer(days: ShelfLife) {
    state.set_shelf_life(food.product.key, days)
    Window.focus("advice")
  }

  name = food.product.name()
  guess = food.shelf_life else panic("she is asked only about a food that has a guess")

  <form class="question" on.submit={answer(@own else return)}>
    <p>"Does " <b>{name}</b> " keep for {guess} days?"</p>
    <button type="button" aria-label="Yes, {name} keeps for {guess} days" on.click={answer(guess)}>
      "Yes"
    </button>
    <span class="input">
      <input
        required
        aria-label="Days that {name} keeps for"
        placeholder="No, for"
        inputmode="numeric"
        value={edit @own}
      />
      <span>"days"</span>
    </span>
    <button aria-label="Save how long {name} keeps">"Save"</button>
  </form>
}

view TermsForm(terms: Terms, on.done) {
  var fee: Charge? = terms.fee
  var free_from: Charge? = terms.free_from

  fn save() {
    state.set_terms(Terms { fee: @fee else return, free_from: @free_from else return })
    on.done()
  }

  <form on.submit={save()}>
    <label>"Delivery fee" <input required inputmode="decimal" value={edit @fee}/></label>
    <label>"Free from" <input required inputmode="decimal" value={edit @free_from}/></label>
    <button>"Save the terms"</button>
  </form>
}
